// One build's variants on one hardware class, merged and numbered for planning.
import bitset { BitSet }
import ./chooser { Demand }
import ./merging { Group, Irrelevant }
import ./playtests { Measured, Playtests, Reported }
import ./preparation { Workload }
import ./prices { Price, Source }
import ./units { Chance, Micros, Name }
import ./variants { Variant }

pub type Catalog {
  pub readonly build: Name,
  pub readonly hardware: Name,
  pub readonly groups: List<Group>,  // A group's position is its variant's number in `work`.
  pub readonly work: Frozen<Workload>,
  pub readonly prices: ProofOnly<List<Price>>,  // what each piece of `work` is
  positions: Map<Text, Size>,                   // each reported variant's position, by its text
  homes: List<Size>,                            // each reported variant's group, by its position
}

// The number of the merged variant for a reported variant's text.
pub fn Catalog.number_of(self, text: Str) -> Size? { @homes.get(try @positions.get(text)) }

// Whether a demand has each variant that a level was seen to use.
pub spec fn Catalog.covers(self, demand: Demand, playtests: Playtests, level: Name) -> Bool {
  every text: Text {
    if playtests.saw_use(@build, @hardware, level, text) {
      @number_of(text) is some(number) and demand.variants.has(number)
    }
  }
}

// Whether a merged variant stands for one that was reported for this build and hardware class.
pub spec fn is_from_build(
  merged: Variant,
  playtests: Playtests,
  build: Name,
  hardware: Name,
  irrelevant: Irrelevant,
) -> Bool {
  any text: Text {
    playtests.recorded(build, hardware, text) is some(measured)
      and merging.stands_for(merged, measured.variant, irrelevant)
  }
}

pub fn Catalog.new(
  playtests: Playtests,
  build: Name,
  hardware: Name,
  irrelevant: Irrelevant,
) -> Catalog {
  claim every group in result.groups {
    is_from_build(group.variant, playtests, build, hardware, irrelevant)
  }

  claim Source { playtests, build, hardware, irrelevant }.is_workload(
    result.work, result.groups, result.prices,
  )
  claim result.build == build and result.hardware == hardware
  claim every text: Text {
    if playtests.recorded(build, hardware, text) is some(measured) {
      result.number_of(text) is some(number)
        and result.groups.get(number) is some(group)
        and merging.stands_for(group.variant, measured.variant, irrelevant)
    }
  }

  Reported { variants: reported, positions } = playtests.variants_of(build, hardware)
  groups = merging.merge(reported.map(measured => measured.variant), irrelevant)
  homes = homes_of(groups, reported.size)
  prove every member, measured in reported {
    groups.get(homes[member]) is some(group)
      and merging.stands_for(group.variant, measured.variant, irrelevant)
  }

  spec source = Source { playtests, build, hardware, irrelevant }
  prove every group in groups { source.has_members(group, reported) }
  (work, price_list) = prices.workload_of(groups, reported, proof_only(source), piece => {
    playtests.piece_time(build, hardware, piece)
  })

  Catalog { build, hardware, groups, work: Frozen.of(work), prices: price_list, positions, homes }
}

// Returns the position of each member's group.
fn homes_of(groups: [Group], members: Size) -> List<Size> {
  claim result.size == members
  claim every group in groups {
    every member in group.members { member < members and is_home(groups, result[member], member) }
  }

  var homes = List.filled(members, Size(0))
  for position, group in groups {
    for member in group.members { homes[member] = position }
  }

  homes
}

spec fn is_home(groups: [Group], position: Int, member: Size) -> Bool {
  groups.get(position) is some(group) and group.members.has(member)
}

// The sessions that other levels have already counted toward each variant and each piece.
pub type Counted { variants: Map<Size, BitSet> = Map(), pieces: Map<Size, BitSet> = Map() }

pub fn Counted.new() -> Counted { Counted {} }

// Returns the share of a level's sessions that first used each variant and each piece there. A
// session may use several members of a group, or several users of a piece, here and in other
// levels. It only stalls for the first, so it counts once.
pub fn Catalog.demand_in(self, playtests: Playtests, level: Name, edit counted: Counted) -> Demand {
  claim @covers(result, playtests, level)

  variant_users = playtests.first_users_by(@build, @hardware, level, text => @number_of(text))
  var piece_users = Map<Size, BitSet>()
  for variant, users in variant_users {
    for piece in @work.needs[variant] { piece_users.get_or_insert(piece, BitSet()).add_all(users) }
  }

  visitors = playtests.visitors_of(@build, @hardware, level).count()
  Demand {
    variants: count_new_users(variant_users, visitors, edit counted.variants),
    pieces: count_new_users(piece_users, visitors, edit counted.pieces),
  }
}

// Adds each key's users to `counted`, and returns the share of the visitors that were new to it.
fn count_new_users(
  take users_of: Map<Size, BitSet>,
  visitors: Size,
  edit counted: Map<Size, BitSet>,
) -> Map<Size, Chance> {
  claim every key: Size { result.has(key) == (old users_of).has(key) }

  var chances = Map<Size, Chance>()
  for key, users in take users_of {
    edit known = counted.get_or_insert(key, BitSet())
    chances[key] = units.chance_of(users.count() - users.count_shared(known), visitors)
    known.add_all(users)
  }

  chances
}
