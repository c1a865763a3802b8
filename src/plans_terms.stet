// What the claims of `plan` mean, in the order that it makes them. None of this runs.
part of plans

// What one plan is judged against. `builds` are the current one, and then its lenders.
spec data Basis {
  state: State,
  screen: Name,
  hardware: Name,
  build: Name,
  builds: List<Name>,
  pool: Pool,
  irrelevant: Irrelevant,
}

spec fn Basis.source(self) -> Source {
  Source { playtests: @state.playtests, pool: @pool, irrelevant: @irrelevant }
}

spec fn Basis.borrower(self) -> Borrower {
  Borrower { state: @state, build: @build, hardware: @hardware }
}

// Whether a plan has a line, in its list or among its stutters, that stands for a reported variant.
spec fn Basis.has_line_for(self, made: Plan, variant: Variant) -> Bool {
  (any entry in made.prepare { merging.stands_for(entry.variant, variant, @irrelevant) })
    or any entry in made.stutters { merging.stands_for(entry.variant, variant, @irrelevant) }
}

// ## Shared pieces

// Whether all that the entries need has its right price, and each is charged for just those parts
// that no earlier one needs.
spec fn Basis.is_charged_once(self, entries: [Entry], price_list: [Price]) -> Bool {
  @source().is_price_list(price_list)
    and (every part: Part {
      if @is_needed_by(entries, part) {
        any price in price_list { price.part == part }
      }
    })
    and every count in 0..=entries.size {
      entries[..count].sum(entry => entry.time) == @time_for(entries[..count], price_list)
    }
}

// The time that these entries take, where each price counts once if any of them needs its part.
spec fn Basis.time_for(self, entries: [Entry], price_list: [Price]) -> Int {
  range_list(0, price_list.size).sum(number => {
    if @is_needed_by(entries, price_list[number].part) { price_list[number].time } else { 0 }
  })
}

spec fn Basis.is_needed_by(self, entries: [Entry], part: Part) -> Bool {
  any entry in entries { @source().needs(entry.variant, part) }
}

// ## Stutters

// Whether there's a line for each variant that any of the builds first used in a level, unless its
// shader is gone.
spec fn Basis.hides_nothing_in(self, made: Plan, level: Name) -> Bool {
  opaque
  every from in @builds {
    every text: Text {
      if @state.playtests.saw_use(from, @hardware, level, text)
          and @borrower().variant(from, text) is some(variant) {
        @has_line_for(made, variant)
      }
    }
  }
}

spec fn has_level(made: Plan, level: Name) -> Bool {
  any covered in made.levels { covered.reach.level == level }
}

// ## Untimed

// Whether just the untimed entries say so.
spec fn Basis.marks_untimed(self, entries: [Entry]) -> Bool {
  opaque
  every entry in entries { (entry.untimed == 0) == @source().is_timed(entry.variant) }
}

// ## Builds and timings

// Whether a merged variant stands for one that one of the builds reported, of a shader that the
// current build has.
spec fn Basis.is_current(self, merged: Variant) -> Bool {
  any from in @builds {
    any text: Text {
      @borrower().owned(from, text) is some(measured)
        and merging.stands_for(merged, measured.variant, @irrelevant)
    }
  }
}

// Whether a price is one of the timings of its part, among those that the current build may go by.
spec fn Basis.was_sent(self, price: Price) -> Bool {
  any from in @builds {
    match price.part {
      :piece(name) => @borrower().piece_timings(from, name) is some(sent) and sent.holds(price.time)
      :own(merged) => any text: Text {
        @borrower().owned(from, text) is some(measured)
          and merging.stands_for(merged, measured.variant, @irrelevant)
          and measured.own.holds(price.time)
      }
    }
  }
}

// ## Pins

spec fn Basis.is_pinned(self, variant: Variant) -> Bool {
  @state.is_pinned(@screen, variant.shader)
}

// Whether just the entries of the screen's pinned shaders are marked.
spec fn Basis.marks_pins(self, entries: [Entry]) -> Bool {
  opaque
  every entry in entries { entry.is_pinned == @is_pinned(entry.variant) }
}

spec fn has_pins_first(entries: [Entry]) -> Bool {
  opaque
  every j in 0..entries.size {
    every i in 0..j { entries[i].is_pinned or not entries[j].is_pinned }
  }
}

// Whether each pooled variant of the screen's pinned shaders has a line.
spec fn Basis.hides_no_pin(self, made: Plan) -> Bool {
  opaque
  every text: Text {
    if @pool.reported.get(text) is some(measured) and @is_pinned(measured.variant) {
      @has_line_for(made, measured.variant)
    }
  }
}

// Whether each pooled variant of the screen's pinned shaders is listed, untimed or too long.
spec fn Basis.drops_no_pin(self, made: Plan) -> Bool {
  opaque
  every text: Text {
    if @pool.reported.get(text) is some(measured) and @is_pinned(measured.variant) {
      any merged: Variant {
        merging.stands_for(merged, measured.variant, @irrelevant)
          and @is_listed_or_excused(made, merged)
      }
    }
  }
}

spec fn Basis.is_listed_or_excused(self, made: Plan, merged: Variant) -> Bool {
  (any entry in made.prepare { entry.variant == merged })
    or not @source().is_timed(merged)
    or @time_with_pins(made.prepare, made.prices, merged) > made.allowance
}

// The time that the pinned entries would take together with one more merged variant.
spec fn Basis.time_with_pins(self, entries: [Entry], price_list: [Price], merged: Variant) -> Int {
  range_list(0, price_list.size).sum(number => {
    if @is_needed_with_pins(entries, merged, price_list[number].part) {
      price_list[number].time
    } else {
      0
    }
  })
}

spec fn Basis.is_needed_with_pins(self, entries: [Entry], merged: Variant, part: Part) -> Bool {
  @source().needs(merged, part)
    or any entry in entries { entry.is_pinned and @source().needs(entry.variant, part) }
}
