// Finds the merged variants that programmers have pinned to each screen, and starts its list with
// them.
import ./merging { Group }
import ./preparation { Preparation }
import ./state { State }
import ./units { Name }

pub type Pins {
  shaders: Map<Name, List<Name>>,   // those that are pinned to each screen, in byte order
  variants: Map<Name, List<Size>>,  // each pinned shader's, in the order of their texts
}

// A variant's number is its group's position. A shader may be pinned to many screens, so its
// variants are found and sorted once.
pub fn Pins.new(state: State, groups: [Group]) -> Pins {
  var shaders = Map<Name, List<Name>>(), variants = Map<Name, List<Size>>()
  for (screen, shader) in state.pins.all().keys() {
    shaders.get_or_insert(screen, []).push(shader)
    variants[shader] = []
  }

  for number, group in groups {
    if edit variants.get(group.variant.shader) is some(numbers) { numbers.push(number) }
  }

  for _, edit numbers in variants { numbers.sort_by(number => groups[number].variant.text()) }
  Pins { shaders, variants }
}

// They're in byte order of shader, and then of settings.
pub fn Pins.variants_for(self, screen: Name) -> List<Size> {
  shaders = @shaders.get(screen) else return []
  shaders.flat_map(shader => copy @variants[shader])
}

// A pin doesn't outrank the allowance or make up for a timing. So a variant that doesn't fit or is
// untimed is left out, and those after it are still tried.
pub fn start_list(take list: Preparation, pinned: [Size]) -> Preparation {
  for variant in pinned { _ = list.add(variant) }
  list
}
