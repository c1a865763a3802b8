// Makes the entries for a plan's `prepare` and `stutter` lines, once its list has been chosen.
part of plans

// What a screen's lines are made from.
type Lines {
  screen: Name,
  catalog: read Catalog,
  own: read Forecast,
  ahead: read Ahead,
  pinned: [Size],  // in the order that they were tried
  pinned_set: BitSet,
}
  claim every variant: Size { @pinned_set.has(variant) == @pinned.has(variant) }

fn Lines.new(screen: Name, catalog: Catalog, own: Forecast, ahead: Ahead, pinned: [Size]) -> Lines {
  Lines { screen, catalog, own, ahead, pinned, pinned_set: BitSet.of(pinned) }
}

fn Lines.prepare(self, list: Preparation) -> List<Entry> {
  claim result.sum(entry => entry.time) == list.spent
  claim @are_entries_of(result, list) and have_counts(result, @catalog)
  claim if list.work == @catalog.work {
    every entry in result { entry.untimed == 0 }
  }

  list.chosen.map(choice => @entry_for(choice.variant, choice.charge))
}

fn Lines.stutters(self, list: Preparation) -> List<Entry> {
  claim have_counts(result, @catalog)
  claim every variant, _ in @own.demand.variants {
    (any choice in list.chosen { choice.variant == variant })
      or any entry in result { @catalog.groups.get(variant)?.variant == entry.variant }
  }

  claim @are_left_out(result, list)
  claim if merging.are_distinct(@catalog.groups) { result.all_distinct(entry => entry.variant) }

  left = @left_out(list)
  var stutters = left.map(variant => @entry_for(variant, list.time_left_for(variant)))
  prove every variant in left {
    any entry in stutters { @is_entry_for(entry, variant) }
  }

  prove if merging.are_distinct(@catalog.groups) { stutters.all_distinct(entry => entry.variant) }

  // Those that are only here for a pin have no chance, and the sort is stable, so they stay last.
  stutters.sort_by(entry => -i128(entry.time) * entry.chance)
  stutters
}

// The variants that the list doesn't have, in the order for stutters that tie. Those that the
// screen's levels use come first, by number, and then the other pinned ones, as they were tried.
fn Lines.left_out(self, list: Preparation) -> List<Size> {
  claim every variant: Size {
    result.has(variant)
      == ((@own.demand.variants.has(variant) or @pinned.has(variant))
        and not list.listed.has(variant))
  }

  claim result.all_distinct(variant => variant)

  wanted = @own.demand.variants.keys().sorted() + @pinned
  var left = List<Size>(), has_line = copy list.listed
  for at, variant in wanted {
    invariant every other: Size {
      has_line.has(other) == (list.listed.has(other) or wanted[..at].has(other))
        and left.has(other) == (has_line.has(other) and not list.listed.has(other))
    }

    if has_line.add(variant) { left.push(variant) }
  }

  left
}

fn Lines.entry_for(self, variant: Size, time: Int) -> Entry {
  group = @catalog.groups[variant]
  Need { chance, level } = @need_for(variant)
  Entry {
    variant: group.variant,
    merged: group.members.size,
    time,
    chance,
    level,
    untimed: @catalog.work.count_untimed(variant),
    is_pinned: @pinned_set.has(variant),
  }
}

// A variant has a line because the screen's levels use it, or else for a pin, or else because spare
// time went to it.
fn Lines.need_for(self, variant: Size) -> Need {
  if @own.need_for(variant) is some(need) { return need }
  if @pinned_set.has(variant) { return Need { chance: 0, level: @screen } }
  @ahead.need_for(variant) else panic("it was chosen for a next screen")
}
