// Merges variants that differ only in settings that were declared irrelevant.
import ./units { Name }
import ./variants { Setting, Variant }

// One shader's name, or "*" for all of them.
pub type Scope = Text where it == "*" or units.is_name(it)

// The settings that make no difference to what's compiled, each as its scope and its name.
pub data Irrelevant { declared: Set<(Text, Text)> }

pub fn Irrelevant.has(self, shader: Name, setting: Name) -> Bool {
  @declared.has((shader, setting)) or @declared.has(("*", setting))
}

// Variants that are compiled as one. `variant` has the settings that they agree on and that
// matter, and `members` has their positions in the list that was merged.
pub data Group { variant: Variant, members: List<Size> }

// The groups are in the order of their first members.
pub fn merge(reported: [Variant], irrelevant: Irrelevant) -> List<Group> {
  var groups = List<Group>(), positions = Map<Variant, Size>()
  for member, variant in reported {
    merged = without_irrelevant(variant, irrelevant)
    if positions.get(merged) is some(position) {
      groups[position].members.push(member)
    } else {
      positions[merged] = groups.size
      groups.push(Group { variant: merged, members: [member] })
    }
  }

  groups
}

fn without_irrelevant(variant: Variant, irrelevant: Irrelevant) -> Variant {
  settings = variant.settings.filter(setting => not irrelevant.has(variant.shader, setting.name))
  Variant { shader: variant.shader, settings }
}
