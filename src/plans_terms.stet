// What the claims in plans.stet mean. None of this runs.
part of plans

spec fn has_entry(entries: [Entry], variant: Variant, irrelevant: Irrelevant) -> Bool {
  any entry in entries { merging.stands_for(entry.variant, variant, irrelevant) }
}

// Whether there's an entry for each variant that any of `builds` first used in a level, unless its
// shader is gone.
spec fn hides_nothing_in(
  level: Name,
  prepare: [Entry],
  stutters: [Entry],
  borrower: Borrower,
  builds: [Name],
  irrelevant: Irrelevant,
) -> Bool {
  opaque
  every from in builds {
    every text: Text {
      if borrower.state.playtests.saw_use(from, borrower.hardware, level, text)
          and borrower.variant(from, text) is some(variant) {
        has_entry(prepare, variant, irrelevant) or has_entry(stutters, variant, irrelevant)
      }
    }
  }
}

// Whether a merged variant stands for one that one of `builds` reported, of a shader that the
// borrower has.
spec fn is_current(
  merged: Variant,
  borrower: Borrower,
  builds: [Name],
  irrelevant: Irrelevant,
) -> Bool {
  any from in builds {
    any text: Text {
      borrower.owned(from, text) is some(measured)
        and merging.stands_for(merged, measured.variant, irrelevant)
    }
  }
}

// Whether a price is one of the timings of its part, among those that the borrower may go by.
spec fn was_sent(price: Price, borrower: Borrower, builds: [Name], irrelevant: Irrelevant) -> Bool {
  any from in builds {
    match price.part {
      :piece(name) => borrower.piece_timings(from, name) is some(sent) and sent.holds(price.time)
      :own(merged) => any text: Text {
        borrower.owned(from, text) is some(measured)
          and merging.stands_for(merged, measured.variant, irrelevant)
          and measured.own.holds(price.time)
      }
    }
  }
}

spec fn has_no_repeat(entries: [Entry]) -> Bool {
  opaque
  every j in 0..entries.size {
    every i in 0..j { entries[i].variant != entries[j].variant }
  }
}

spec fn are_apart(prepare: [Entry], stutters: [Entry]) -> Bool {
  opaque
  every listed in prepare {
    every left in stutters { listed.variant != left.variant }
  }
}

// Whether each pooled variant of the screen's pinned shaders has an entry, and just the stutters of
// those shaders are marked.
spec fn hides_no_pin(
  prepare: [Entry],
  stutters: [Entry],
  pool: Pool,
  irrelevant: Irrelevant,
  state: State,
  screen: Name,
) -> Bool {
  opaque
  (every entry in stutters {
    entry.is_pinned == state.is_pinned(screen, entry.variant.shader)
  })
    and every text: Text {
      if pool.reported.get(text) is some(measured)
          and state.is_pinned(screen, measured.variant.shader) {
        has_entry(prepare, measured.variant, irrelevant)
          or has_entry(stutters, measured.variant, irrelevant)
      }
    }
}

// Whether just the entries of the screen's pinned shaders are marked, and they come first.
spec fn has_pins_first(entries: [Entry], state: State, screen: Name) -> Bool {
  opaque
  (every entry in entries {
    entry.is_pinned == state.is_pinned(screen, entry.variant.shader)
  })
    and every j in 0..entries.size {
      every i in 0..j { entries[i].is_pinned or not entries[j].is_pinned }
    }
}

// Whether each pooled variant of the screen's pinned shaders is listed, untimed or too long.
spec fn drops_no_pin(
  source: Source,
  price_list: [Price],
  entries: [Entry],
  allowance: Int,
  state: State,
  screen: Name,
) -> Bool {
  opaque
  every text: Text {
    if source.pool.reported.get(text) is some(measured)
        and state.is_pinned(screen, measured.variant.shader) {
      any merged: Variant {
        merging.stands_for(merged, measured.variant, source.irrelevant)
          and is_listed_or_excused(source, price_list, entries, allowance, merged)
      }
    }
  }
}

spec fn is_listed_or_excused(
  source: Source,
  price_list: [Price],
  entries: [Entry],
  allowance: Int,
  merged: Variant,
) -> Bool {
  (any entry in entries { entry.variant == merged })
    or not source.is_timed(merged)
    or time_with_pins(source, price_list, entries, merged) > allowance
}

// The time that the pinned entries would take together with one more merged variant.
spec fn time_with_pins(
  source: Source,
  price_list: [Price],
  entries: [Entry],
  merged: Variant,
) -> Int {
  range_list(0, price_list.size).sum(number => {
    if is_needed_with_pins(source, entries, merged, price_list[number].part) {
      price_list[number].time
    } else {
      0
    }
  })
}

spec fn is_needed_with_pins(source: Source, entries: [Entry], merged: Variant, part: Part) -> Bool {
  source.needs(merged, part)
    or any entry in entries { entry.is_pinned and source.needs(entry.variant, part) }
}

spec fn has_level(made: Plan, level: Name) -> Bool {
  any covered in made.levels { covered.reach.level == level }
}

spec fn is_needed_by(source: Source, entries: [Entry], part: Part) -> Bool {
  any entry in entries { source.needs(entry.variant, part) }
}

// The time that these entries take, where each price counts once if any of them needs its part.
spec fn time_for(source: Source, price_list: [Price], entries: [Entry]) -> Int {
  range_list(0, price_list.size).sum(number => {
    if is_needed_by(source, entries, price_list[number].part) { price_list[number].time } else { 0 }
  })
}

// Whether all that the entries need has its right price, and each is charged for just those parts
// that no earlier one needs.
spec fn is_charged_once(source: Source, price_list: [Price], entries: [Entry]) -> Bool {
  source.is_price_list(price_list)
    and (every part: Part {
      if is_needed_by(source, entries, part) {
        any price in price_list { price.part == part }
      }
    })
    and every count in 0..=entries.size {
      entries[..count].sum(entry => entry.time) == time_for(source, price_list, entries[..count])
    }
}

// Whether just the untimed entries say so.
spec fn are_marked(source: Source, entries: [Entry]) -> Bool {
  opaque
  every entry in entries { (entry.untimed == 0) == source.is_timed(entry.variant) }
}

// Whether each entry has the count of its merged variant's untimed parts.
spec fn have_counts(entries: [Entry], catalog: Catalog) -> Bool {
  every entry in entries {
    any at, group in catalog.groups {
      group.variant == entry.variant
        and at < catalog.work.needs.size
        and entry.untimed == catalog.work.count_untimed(at)
    }
  }
}

proof fn counts_mark_untimed(source: Source, catalog: Catalog, entries: [Entry]) {
  require source.is_workload(catalog.work, catalog.groups, catalog.prices)
  require have_counts(entries, catalog)
  claim are_marked(source, entries)

  prove every at, group in catalog.groups {
    (catalog.work.count_untimed(at) == 0) == source.is_timed(group.variant)
  } by {
    prices.untimed_parts_agree(source, catalog.work, catalog.groups, catalog.prices, at)
  }
}

// Whether there's an entry for each choice, with its variant and its charge.
spec fn are_entries_of(entries: [Entry], list: Preparation, catalog: Catalog) -> Bool {
  entries.size == list.chosen.size and every at, choice in list.chosen {
    catalog.groups.get(choice.variant)?.variant == entries[at].variant
      and entries[at].time == choice.charge
  }
}

proof fn entries_are_charged_once(
  source: Source,
  catalog: Catalog,
  list: Preparation,
  entries: [Entry],
) {
  require source.is_workload(catalog.work, catalog.groups, catalog.prices)
  require list.work == catalog.work, are_entries_of(entries, list, catalog)
  claim is_charged_once(source, catalog.prices, entries)

  prove every count in 0..=entries.size {
    entries[..count].sum(entry => entry.time) == time_for(source, catalog.prices, entries[..count])
  } by {
    times_agree(source, catalog, list.chosen[..count], entries[..count])
  }
}

proof fn times_agree(source: Source, catalog: Catalog, chosen: [Choice], entries: [Entry]) {
  require source.is_workload(catalog.work, catalog.groups, catalog.prices)
  require entries.size == chosen.size
  require every at, choice in chosen {
    catalog.groups.get(choice.variant)?.variant == entries[at].variant
  }

  claim time_for(source, catalog.prices, entries) == preparation.loading_time(catalog.work, chosen)

  prove every number, price in catalog.prices {
    is_needed_by(source, entries, price.part) == preparation.is_needed(catalog.work, chosen, number)
  }
}

proof fn timed_entry_is_current(
  source: Source,
  borrower: Borrower,
  entries: [Entry],
  entry: Entry,
) {
  require borrower.is_pool(source.pool),
    are_marked(source, entries),
    entries.has(entry),
    entry.untimed == 0
  claim is_current(entry.variant, borrower, source.pool.builds, source.irrelevant)

  prove every text: Text {
    if (source.member(entry.variant, text)?.own.charge() else 0) > 0 {
      is_current(entry.variant, borrower, source.pool.builds, source.irrelevant)
    }
  }
}

proof fn right_price_was_sent(source: Source, borrower: Borrower, price: Price) {
  require borrower.is_pool(source.pool),
    identical(source.playtests, borrower.state.playtests),
    source.is_right(price)
  claim price.time == 0 or was_sent(price, borrower, source.pool.builds, source.irrelevant)

  match price.part {
    :piece(name) => pool.piece_charge_was_sent(borrower, source.pool, name)
    :own(merged) => {
      prove every text: Text {
        if price.time > 0 and source.member(merged, text)?.own.charge() == price.time {
          was_sent(price, borrower, source.pool.builds, source.irrelevant)
        }
      }
    }
  }
}

proof fn covered_level_is_shown(
  source: Source,
  borrower: Borrower,
  catalog: Catalog,
  demand: Demand,
  level: Name,
  prepare: [Entry],
  stutters: [Entry],
) {
  require borrower.is_pool(source.pool), catalog.has_all_of(source.pool, source.irrelevant)
  require catalog.hardware == borrower.hardware,
    catalog.covers(demand, borrower.state.playtests, level)
  require every variant, _ in demand.variants {
    (any entry in prepare { catalog.groups.get(variant)?.variant == entry.variant })
      or any entry in stutters { catalog.groups.get(variant)?.variant == entry.variant }
  }

  claim hides_nothing_in(level, prepare, stutters, borrower, source.pool.builds, source.irrelevant)
}

// Whether a list has only a screen's pinned variants, and all of those that it can.
spec fn is_start(start: Preparation, state: State, screen: Name, catalog: Catalog) -> Bool {
  (every choice in start.chosen {
    pins.is_pinned(state, catalog.groups, screen, choice.variant)
  })
    and every number: Size {
      if pins.is_pinned(state, catalog.groups, screen, number) {
        preparation.has_variant(start.chosen, number) or start.shuts_out(number)
      }
    }
}

proof fn pins_come_first(
  state: State,
  screen: Name,
  catalog: Catalog,
  start: Preparation,
  list: Preparation,
  entries: [Entry],
) {
  require is_start(start, state, screen, catalog), list.goes_on_from(start)
  require are_entries_of(entries, list, catalog)
  require every at, entry in entries { entry.is_pinned == (at < start.chosen.size) }
  claim has_pins_first(entries, state, screen)

  prove every at, choice in list.chosen {
    pins.is_pinned(state, catalog.groups, screen, choice.variant) == (at < start.chosen.size)
  } by {
    if start.shuts_out(choice.variant) { preparation.stays_shut_out(start, list, choice.variant) }
  }
}

proof fn no_pin_is_dropped(
  source: Source,
  state: State,
  screen: Name,
  catalog: Catalog,
  start: Preparation,
  list: Preparation,
  entries: [Entry],
) {
  require source.is_workload(catalog.work, catalog.groups, catalog.prices)
  require catalog.has_all_of(source.pool, source.irrelevant), start.work == catalog.work
  require is_start(start, state, screen, catalog), list.goes_on_from(start)
  require are_entries_of(entries, list, catalog)
  require every at, entry in entries { entry.is_pinned == (at < start.chosen.size) }
  claim drops_no_pin(source, catalog.prices, entries, list.allowance, state, screen)

  prove every number, group in catalog.groups {
    if state.is_pinned(screen, group.variant.shader) {
      is_listed_or_excused(source, catalog.prices, entries, list.allowance, group.variant)
    }
  } by {
    prices.untimed_parts_agree(source, catalog.work, catalog.groups, catalog.prices, number)
    times_with_pins_agree(source, catalog, start.chosen, entries, number)
  }
}

proof fn times_with_pins_agree(
  source: Source,
  catalog: Catalog,
  pinned: [Choice],
  entries: [Entry],
  variant: Size,
) {
  require source.is_workload(catalog.work, catalog.groups, catalog.prices)
  require variant < catalog.groups.size, pinned.size <= entries.size
  require every at, entry in entries { entry.is_pinned == (at < pinned.size) }
  require every at, choice in pinned {
    catalog.groups.get(choice.variant)?.variant == entries[at].variant
  }

  claim time_with_pins(source, catalog.prices, entries, catalog.groups[variant].variant)
    == preparation.time_with(catalog.work, pinned, variant)

  prove every number, price in catalog.prices {
    is_needed_with_pins(source, entries, catalog.groups[variant].variant, price.part)
      == preparation.is_needed(catalog.work, pinned + [Choice { variant, charge: 0 }], number)
  }
}

spec fn is_entry_for(entry: Entry, variant: Size, pinned: [Size], catalog: Catalog) -> Bool {
  catalog.groups.get(variant)?.variant == entry.variant and entry.is_pinned == pinned.has(variant)
}

// Whether the entries are for variants that a list doesn't have, including all such in `pinned`.
spec fn are_left_out(
  entries: [Entry],
  list: Preparation,
  pinned: [Size],
  catalog: Catalog,
) -> Bool {
  opaque
  (every entry in entries {
    any variant: Size {
      is_entry_for(entry, variant, pinned, catalog) and not list.listed.has(variant)
    }
  })
    and every variant in pinned {
      list.listed.has(variant)
        or any entry in entries { is_entry_for(entry, variant, pinned, catalog) }
    }
}

proof fn pins_are_shown(
  source: Source,
  state: State,
  screen: Name,
  catalog: Catalog,
  list: Preparation,
  pinned: [Size],
  prepare: [Entry],
  stutters: [Entry],
) {
  require catalog.has_all_of(source.pool, source.irrelevant)
  require every number: Size {
    pinned.has(number) == pins.is_pinned(state, catalog.groups, screen, number)
  }

  require are_entries_of(prepare, list, catalog), are_left_out(stutters, list, pinned, catalog)
  claim hides_no_pin(prepare, stutters, source.pool, source.irrelevant, state, screen)
}

proof fn lines_are_distinct(
  catalog: Catalog,
  list: Preparation,
  pinned: [Size],
  prepare: [Entry],
  stutters: [Entry],
) {
  require merging.are_distinct(catalog.groups), stutters.all_distinct(entry => entry.variant)
  require are_entries_of(prepare, list, catalog), are_left_out(stutters, list, pinned, catalog)
  claim has_no_repeat(stutters) and are_apart(prepare, stutters)
}
