// Finds the merged variants that programmers have pinned to each screen, and starts its list with
// them.
import ./chooser { Demand }
import ./merging { Group }
import ./preparation { Preparation }
import ./state { State }
import ./units { Name }

pub type Pins {
  shaders: Map<Name, List<Name>>,   // those that are pinned to each screen, in byte order
  variants: Map<Name, List<Size>>,  // each pinned shader's, in the order of their texts
}

// A variant's number is its group's position. A shader may be pinned to many screens, so its
// variants are found and sorted once.
pub fn Pins.new(state: State, groups: [Group]) -> Pins {
  claim every screen: Name, number: Size {
    result.has(screen, number) == is_pinned(state, groups, screen, number)
  }

  var shaders = Map<Name, List<Name>>(), pinned = Set<Name>()
  keys = state.pins.all().keys()
  for at, (screen, shader) in keys {
    invariant every level: Name, name: Name {
      is_under(shaders, level, name) == keys[..at].has((level, name))
    }

    invariant every key in keys[..at] { pinned.has(key.1) }

    shaders.get_or_insert(screen, []).push(shader)
    pinned.add(shader)
  }

  Pins { shaders, variants: variants_of(pinned, groups) }
}

fn variants_of(shaders: Set<Name>, groups: [Group]) -> Map<Name, List<Size>> {
  claim every shader: Name, number: Size {
    is_under(result, shader, number)
      == (shaders.has(shader) and groups.get(number)?.variant.shader == shader)
  }

  var numbers = List<Size>()
  for number, group in groups {
    invariant every known: Size {
      numbers.has(known) == (known < number and shaders.has(groups[known].variant.shader))
    }

    if shaders.has(group.variant.shader) { numbers.push(number) }
  }

  numbers.sort_by(number => groups[number].variant.text())

  var variants = Map<Name, List<Size>>()
  for at, number in numbers {
    invariant every shader: Name, known: Size {
      is_under(variants, shader, known)
        == (numbers[..at].has(known) and groups.get(known)?.variant.shader == shader)
    }

    variants.get_or_insert(groups[number].variant.shader, []).push(number)
  }

  variants
}

// The likeliest come first, by what the screen's own levels demand. Ties are in byte order of
// shader, and then of settings. Equal chances can differ by a few millionths of rounding, so
// they're compared as lines show them.
pub fn Pins.variants_for(self, screen: Name, demand: Demand) -> List<Size> {
  claim every number: Size { result.has(number) == @has(screen, number) }

  shaders = @shaders.get(screen) else return []
  var ranked = shaders
    .flat_map(shader => @variants.get(shader) else [])
    .map(number => (number, units.shown_hundredths(demand.variants.get(number) else 0)))
  ranked.sort_by(((_, chance)) => -chance)
  ranked.map(((number, _)) => number)
}

// A pin doesn't outrank the allowance or make up for a timing. So a variant that doesn't fit or is
// untimed is left out, and those after it are still tried.
pub fn start_list(take list: Preparation, pinned: [Size]) -> Preparation {
  proved require list.chosen.is_empty()
  claim result.goes_on_from(old list)
  claim every choice in result.chosen { pinned.has(choice.variant) }
  claim every variant in pinned {
    preparation.has_variant(result.chosen, variant) or result.shuts_out(variant)
  }

  for at, variant in pinned {
    // One that was left out stays too long for the list as that grows.
    invariant every earlier in pinned[..at] {
      preparation.has_variant(list.chosen, earlier) or list.shuts_out(earlier)
    }

    spec before = list
    _ = list.add(variant)
    prove every earlier in pinned[..at] {
      if before.shuts_out(earlier) { list.shuts_out(earlier) }
    } by {
      preparation.stays_shut_out(before, list, earlier)
    }
  }

  list
}

// ## Terms for the claims

pub spec fn is_pinned(state: State, groups: [Group], screen: Name, number: Int) -> Bool {
  groups.get(number) is some(group) and state.is_pinned(screen, group.variant.shader)
}

pub spec fn Pins.has(self, screen: Name, number: Size) -> Bool {
  any shader: Name {
    is_under(@shaders, screen, shader) and is_under(@variants, shader, number)
  }
}

spec fn is_under<T: Equal + Copy>(lists: Map<Name, List<T>>, key: Name, item: T) -> Bool {
  lists.get(key) is some(items) and items.has(item)
}
