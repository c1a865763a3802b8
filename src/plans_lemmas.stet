// Why the claims of `plan` hold, in the order that it makes them. None of this runs, and it needn't
// be read to know what's promised.
part of plans

// ## What the steps of a plan establish

// Whether a catalog has just the pool's variants, merged and priced, and the pool is the right one.
spec fn Basis.has_catalog(self, catalog: Catalog) -> Bool {
  @borrower().is_pool(@pool)
    and @pool.builds == @builds
    and @pool.hardware == @hardware
    and catalog.has_all_of(@pool, @irrelevant)
    and @is_priced_by(catalog)
}

spec fn Basis.is_priced_by(self, catalog: Catalog) -> Bool {
  @source().is_workload(catalog.work, catalog.groups, catalog.prices)
}

// Whether the lines have just the screen's pinned variants as their pins.
spec fn Basis.has_pins(self, lines: Lines) -> Bool {
  every number: Size {
    lines.pinned.has(number) == pins.is_pinned(@state, lines.catalog.groups, @screen, number)
  }
}

// Whether a list has only pinned variants, and all of those that it can.
spec fn Lines.is_start(self, start: Preparation) -> Bool {
  (every choice in start.chosen { @pinned.has(choice.variant) }) and every variant in @pinned {
    preparation.has_variant(start.chosen, variant) or start.shuts_out(variant)
  }
}

spec fn Lines.is_entry_for(self, entry: Entry, variant: Size) -> Bool {
  @catalog.groups.get(variant)?.variant == entry.variant and entry.is_pinned == @pinned.has(variant)
}

// Whether there's an entry for each choice, with its charge.
spec fn Lines.are_entries_of(self, entries: [Entry], list: Preparation) -> Bool {
  entries.size == list.chosen.size and every at, choice in list.chosen {
    @is_entry_for(entries[at], choice.variant) and entries[at].time == choice.charge
  }
}

// Whether the entries are for variants that a list doesn't have, including all such pinned ones.
spec fn Lines.are_left_out(self, entries: [Entry], list: Preparation) -> Bool {
  opaque
  (every entry in entries {
    any variant: Size {
      @is_entry_for(entry, variant) and not list.listed.has(variant)
    }
  })
    and every variant in @pinned {
      list.listed.has(variant) or any entry in entries { @is_entry_for(entry, variant) }
    }
}

// Whether each entry has the count of its merged variant's untimed parts.
spec fn have_counts(entries: [Entry], catalog: Catalog) -> Bool {
  every entry in entries {
    any at, group in catalog.groups {
      group.variant == entry.variant
        and at < catalog.work.needs.size
        and entry.untimed == catalog.work.count_untimed(at)
    }
  }
}

// ## Shared pieces

proof fn pieces_are_charged_once(basis: Basis, lines: Lines, list: Preparation, entries: [Entry]) {
  spec catalog = lines.catalog

  require basis.is_priced_by(catalog), list.work == catalog.work
  require lines.are_entries_of(entries, list)

  claim basis.is_charged_once(entries, catalog.prices)

  prove every count in 0..=entries.size {
    entries[..count].sum(entry => entry.time) == basis.time_for(entries[..count], catalog.prices)
  } by {
    times_agree(basis, catalog, list.chosen[..count], entries[..count])
  }
}

proof fn times_agree(basis: Basis, catalog: Catalog, chosen: [Choice], entries: [Entry]) {
  require basis.is_priced_by(catalog), entries.size == chosen.size
  require every at, choice in chosen {
    catalog.groups.get(choice.variant)?.variant == entries[at].variant
  }

  claim basis.time_for(entries, catalog.prices) == preparation.loading_time(catalog.work, chosen)

  prove every number, price in catalog.prices {
    basis.is_needed_by(entries, price.part) == preparation.is_needed(catalog.work, chosen, number)
  }
}

// ## Stutters

proof fn levels_hide_nothing(basis: Basis, lines: Lines, made: Plan) {
  spec catalog = lines.catalog
  spec demand = lines.own.demand

  require basis.has_catalog(catalog)
  require every covered in made.levels {
    catalog.covers(demand, basis.state.playtests, covered.reach.level)
  }

  require every variant, _ in demand.variants {
    (any entry in made.prepare { catalog.groups.get(variant)?.variant == entry.variant })
      or any entry in made.stutters { catalog.groups.get(variant)?.variant == entry.variant }
  }

  claim every covered in made.levels { basis.hides_nothing_in(made, covered.reach.level) }
}

proof fn lines_are_distinct(lines: Lines, list: Preparation, made: Plan) {
  require merging.are_distinct(lines.catalog.groups)
  require lines.are_entries_of(made.prepare, list), lines.are_left_out(made.stutters, list)
  require made.stutters.all_distinct(entry => entry.variant)
  claim (made.prepare + made.stutters).all_distinct(entry => entry.variant)
}

// ## Untimed

// An entry gets its count from the workload, whose zeros are what has no timing.
proof fn untimed_are_marked(basis: Basis, catalog: Catalog, entries: [Entry]) {
  require basis.is_priced_by(catalog), have_counts(entries, catalog)
  claim basis.marks_untimed(entries)

  prove every at, group in catalog.groups {
    (catalog.work.count_untimed(at) == 0) == basis.source().is_timed(group.variant)
  } by {
    prices.untimed_parts_agree(basis.source(), catalog.work, catalog.groups, catalog.prices, at)
  }
}

// ## Builds and timings

// An outdated shader lends no timing, so whatever has one is current.
proof fn timed_entries_are_current(basis: Basis, entries: [Entry]) {
  require basis.borrower().is_pool(basis.pool), basis.pool.builds == basis.builds
  require basis.marks_untimed(entries), every entry in entries { entry.untimed == 0 }
  claim every entry in entries { basis.is_current(entry.variant) }

  prove every merged: Variant, text: Text {
    if (basis.source().member(merged, text)?.own.charge() else 0) > 0 { basis.is_current(merged) }
  }
}

proof fn prices_were_sent(basis: Basis, catalog: Catalog) {
  require basis.has_catalog(catalog)
  claim every price in catalog.prices { price.time == 0 or basis.was_sent(price) } by {
    right_price_was_sent(basis, price)
  }
}

proof fn right_price_was_sent(basis: Basis, price: Price) {
  require basis.borrower().is_pool(basis.pool), basis.pool.builds == basis.builds
  require basis.source().is_right(price)
  claim price.time == 0 or basis.was_sent(price)

  match price.part {
    :piece(name) => pool.piece_charge_was_sent(basis.borrower(), basis.pool, name)
    :own(merged) => {
      prove every text: Text {
        if price.time > 0 and basis.source().member(merged, text)?.own.charge() == price.time {
          basis.was_sent(price)
        }
      }
    }
  }
}

// ## Pins

proof fn pins_are_shown(basis: Basis, lines: Lines, list: Preparation, made: Plan) {
  require lines.catalog.has_all_of(basis.pool, basis.irrelevant), basis.has_pins(lines)
  require lines.are_entries_of(made.prepare, list), lines.are_left_out(made.stutters, list)
  claim basis.marks_pins(made.prepare) and basis.marks_pins(made.stutters)
  claim basis.hides_no_pin(made)
}

// A pinned variant that the start of a list couldn't have doesn't get in later.
proof fn pins_come_first(lines: Lines, start: Preparation, list: Preparation, entries: [Entry]) {
  require lines.is_start(start), list.goes_on_from(start), lines.are_entries_of(entries, list)
  claim every at, entry in entries { entry.is_pinned == (at < start.chosen.size) }
  claim has_pins_first(entries)

  prove every at, choice in list.chosen {
    lines.pinned.has(choice.variant) == (at < start.chosen.size)
  } by {
    if start.shuts_out(choice.variant) { preparation.stays_shut_out(start, list, choice.variant) }
  }
}

proof fn no_pin_is_dropped(
  basis: Basis,
  lines: Lines,
  start: Preparation,
  list: Preparation,
  made: Plan,
) {
  spec catalog = lines.catalog

  require basis.is_priced_by(catalog), catalog.has_all_of(basis.pool, basis.irrelevant)
  require basis.has_pins(lines), lines.is_start(start), start.work == catalog.work
  require list.goes_on_from(start), lines.are_entries_of(made.prepare, list)
  require made.prices == catalog.prices, made.allowance == list.allowance
  require every at, entry in made.prepare { entry.is_pinned == (at < start.chosen.size) }

  claim basis.drops_no_pin(made)

  prove every number, group in catalog.groups {
    if basis.is_pinned(group.variant) { basis.is_listed_or_excused(made, group.variant) }
  } by {
    prices.untimed_parts_agree(basis.source(), catalog.work, catalog.groups, catalog.prices, number)
    times_with_pins_agree(basis, catalog, start.chosen, made.prepare, number)
  }
}

proof fn times_with_pins_agree(
  basis: Basis,
  catalog: Catalog,
  pinned: [Choice],
  entries: [Entry],
  variant: Size,
) {
  require basis.is_priced_by(catalog), variant < catalog.groups.size, pinned.size <= entries.size
  require every at, entry in entries { entry.is_pinned == (at < pinned.size) }
  require every at, choice in pinned {
    catalog.groups.get(choice.variant)?.variant == entries[at].variant
  }

  claim basis.time_with_pins(entries, catalog.prices, catalog.groups[variant].variant)
    == preparation.time_with(catalog.work, pinned, variant)

  prove every number, price in catalog.prices {
    basis.is_needed_with_pins(entries, catalog.groups[variant].variant, price.part)
      == preparation.is_needed(catalog.work, pinned + [Choice { variant, charge: 0 }], number)
  }
}
