// What the claims in plans.stet mean. None of this runs.
part of plans

spec fn has_entry(entries: [Entry], variant: Variant, irrelevant: Irrelevant) -> Bool {
  any entry in entries { merging.stands_for(entry.variant, variant, irrelevant) }
}

// Whether a merged variant stands for one that one of `builds` reported, of a shader that the
// borrower has.
spec fn is_current(
  merged: Variant,
  borrower: Borrower,
  builds: [Name],
  irrelevant: Irrelevant,
) -> Bool {
  any from in builds {
    any text: Text {
      borrower.owned(from, text) is some(measured)
        and merging.stands_for(merged, measured.variant, irrelevant)
    }
  }
}

spec fn has_level(made: Plan, level: Name) -> Bool {
  any covered in made.levels { covered.reach.level == level }
}

spec fn is_needed_by(source: Source, entries: [Entry], part: Part) -> Bool {
  any entry in entries { source.needs(entry.variant, part) }
}

// The time that these entries take, where each price counts once if any of them needs its part.
spec fn time_for(source: Source, price_list: [Price], entries: [Entry]) -> Int {
  range_list(0, price_list.size).sum(number => {
    if is_needed_by(source, entries, price_list[number].part) { price_list[number].time } else { 0 }
  })
}

// Whether all that the entries need has its right price, and each is charged for just those parts
// that no earlier one needs.
spec fn is_charged_once(source: Source, price_list: [Price], entries: [Entry]) -> Bool {
  source.is_price_list(price_list)
    and (every part: Part {
      if is_needed_by(source, entries, part) {
        any price in price_list { price.part == part }
      }
    })
    and every count in 0..=entries.size {
      entries[..count].sum(entry => entry.time) == time_for(source, price_list, entries[..count])
    }
}

// Whether just the untimed entries say so.
spec fn are_marked(source: Source, entries: [Entry]) -> Bool {
  opaque
  every entry in entries { (entry.untimed == 0) == source.is_timed(entry.variant) }
}

// Whether each entry has the count of its merged variant's untimed parts.
spec fn have_counts(entries: [Entry], catalog: Catalog) -> Bool {
  every entry in entries {
    any at, group in catalog.groups {
      group.variant == entry.variant
        and at < catalog.work.needs.size
        and entry.untimed == catalog.work.count_untimed(at)
    }
  }
}

proof fn counts_mark_untimed(source: Source, catalog: Catalog, entries: [Entry]) {
  require source.is_workload(catalog.work, catalog.groups, catalog.prices)
  require have_counts(entries, catalog)
  claim are_marked(source, entries)

  prove every at, group in catalog.groups {
    (catalog.work.count_untimed(at) == 0) == source.is_timed(group.variant)
  } by {
    prices.untimed_parts_agree(source, catalog.work, catalog.groups, catalog.prices, at)
  }
}

// Whether there's an entry for each choice, with its variant and its charge.
spec fn are_entries_of(entries: [Entry], list: Preparation, catalog: Catalog) -> Bool {
  entries.size == list.chosen.size and every at, choice in list.chosen {
    catalog.groups.get(choice.variant)?.variant == entries[at].variant
      and entries[at].time == choice.charge
  }
}

proof fn entries_are_charged_once(
  source: Source,
  catalog: Catalog,
  list: Preparation,
  entries: [Entry],
) {
  require source.is_workload(catalog.work, catalog.groups, catalog.prices)
  require list.work == catalog.work, are_entries_of(entries, list, catalog)
  claim is_charged_once(source, catalog.prices, entries)

  prove every count in 0..=entries.size {
    entries[..count].sum(entry => entry.time) == time_for(source, catalog.prices, entries[..count])
  } by {
    times_agree(source, catalog, list.chosen[..count], entries[..count])
  }
}

proof fn times_agree(source: Source, catalog: Catalog, chosen: [Choice], entries: [Entry]) {
  require source.is_workload(catalog.work, catalog.groups, catalog.prices)
  require entries.size == chosen.size
  require every at, choice in chosen {
    catalog.groups.get(choice.variant)?.variant == entries[at].variant
  }

  claim time_for(source, catalog.prices, entries) == preparation.loading_time(catalog.work, chosen)

  prove every number, price in catalog.prices {
    is_needed_by(source, entries, price.part) == preparation.is_needed(catalog.work, chosen, number)
  }
}
