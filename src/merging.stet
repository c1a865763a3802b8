// Merges variants that differ only in settings that were declared irrelevant.
import ./units { Name }
import ./variants { Setting, Variant }

// One shader's name, or "*" for all of them.
pub type Scope = Text where it == "*" or units.is_name(it)

// The settings that make no difference to what's compiled, each as its scope and its name.
pub data Irrelevant { declared: Set<(Text, Text)> }

pub fn Irrelevant.has(self, shader: Name, setting: Name) -> Bool {
  @declared.has((shader, setting)) or @declared.has(("*", setting))
}

// Variants that are compiled as one. `variant` has the settings that they agree on and that
// matter, and `members` has their positions in the list that was merged.
pub data Group { variant: Variant, members: List<Size> }

// Whether `merged` is `variant` with all of its irrelevant settings left out, and no others.
pub spec fn stands_for(merged: Variant, variant: Variant, irrelevant: Irrelevant) -> Bool {
  merged.shader == variant.shader
    and (every setting in merged.settings {
      variant.settings.has(setting) and not is_declared(irrelevant, variant.shader, setting.name)
    })
    and (every setting in variant.settings {
      merged.settings.has(setting) or is_declared(irrelevant, variant.shader, setting.name)
    })
}

spec fn is_declared(irrelevant: Irrelevant, shader: Name, setting: Name) -> Bool {
  irrelevant.declared.has((shader, setting)) or irrelevant.declared.has(("*", setting))
}

// **Merging.** Two variants of a group are of one shader, and agree on every other setting than
// those that were declared irrelevant.
pub proof fn members_agree(merged: Variant, a: Variant, b: Variant, irrelevant: Irrelevant) {
  require stands_for(merged, a, irrelevant), stands_for(merged, b, irrelevant)
  claim a.shader == b.shader
  claim every setting in a.settings {
    b.settings.has(setting) or is_declared(irrelevant, a.shader, setting.name)
  }
}

// A variant has just one merged form, so all that are equivalent do merge.
pub proof fn merged_form_is_unique(
  a: Variant,
  b: Variant,
  variant: Variant,
  irrelevant: Irrelevant,
) {
  require stands_for(a, variant, irrelevant), stands_for(b, variant, irrelevant)
  claim a == b

  variants.same_settings_are_equal(a.settings, b.settings)
}

pub spec fn is_group_of(group: Group, reported: [Variant], irrelevant: Irrelevant) -> Bool {
  group.members.size > 0 and every member in group.members {
    member < reported.size and stands_for(group.variant, reported[member], irrelevant)
  }
}

pub spec fn are_distinct(groups: [Group]) -> Bool {
  every j in 0..groups.size {
    every i in 0..j { groups[i].variant != groups[j].variant }
  }
}

// The groups are in the order of their first members.
pub fn merge(reported: [Variant], irrelevant: Irrelevant) -> List<Group> {
  claim every group in result { is_group_of(group, reported, irrelevant) }

  // Each variant is in the one group that stands for it.
  claim every member in 0..reported.size {
    any group in result { group.members.has(member) }
  }

  claim are_distinct(result)
  claim every group in result {
    every member, variant in reported {
      if stands_for(group.variant, variant, irrelevant) { group.members.has(member) }
    }
  }

  var groups = List<Group>(), positions = Map<Variant, Size>()
  spec var homes = List<Int>()  // the group of each variant so far
  for member, variant in reported {
    invariant every key, position in positions {
      position < groups.size and groups[position].variant == key
    }

    invariant every position, group in groups { positions.get(group.variant) == position }
    invariant homes.size == member
    invariant every earlier, home in homes {
      0 <= home < groups.size and groups[home].members.has(earlier)
    }

    merged = without_irrelevant(variant, irrelevant)
    spec homes = homes + [positions.get(merged) else groups.size]
    if positions.get(merged) is some(position) {
      groups[position].members.push(member)
    } else {
      positions[merged] = groups.size
      groups.push(Group { variant: merged, members: [member] })
    }
  }

  prove every group in groups {
    every member, variant in reported {
      if stands_for(group.variant, variant, irrelevant) { group.members.has(member) }
    }
  } by {
    merged_form_is_unique(group.variant, groups[homes[member]].variant, variant, irrelevant)
  }

  groups
}

fn without_irrelevant(variant: Variant, irrelevant: Irrelevant) -> Variant {
  claim stands_for(result, variant, irrelevant)

  settings = variant.settings.filter(setting => not irrelevant.has(variant.shader, setting.name))
  Variant { shader: variant.shader, settings }
}
