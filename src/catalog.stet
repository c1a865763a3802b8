// One build's variants on one hardware class, merged and numbered for planning.
import bitset { BitSet }
import ./chooser { Demand }
import ./merging { Group, Irrelevant }
import ./playtests { Measured, Playtests, Reported }
import ./preparation { Workload }
import ./prices { Price, Source }
import ./units { Micros, Name }
import ./variants { Variant }

pub type Catalog {
  pub readonly build: Name,
  pub readonly hardware: Name,
  pub readonly groups: List<Group>,  // A group's position is its variant's number in `work`.
  pub readonly work: Frozen<Workload>,
  pub readonly prices: ProofOnly<List<Price>>,  // what each piece of `work` is
  positions: Map<Text, Size>,                   // each reported variant's position, by its text
  homes: List<Size>,                            // each reported variant's group, by its position
}

// The number of the merged variant for a reported variant's text.
pub fn Catalog.number_of(self, text: Str) -> Size? { @homes.get(try @positions.get(text)) }

// Whether a demand has each variant that a level was seen to use.
pub spec fn Catalog.covers(self, demand: Demand, playtests: Playtests, level: Name) -> Bool {
  every text: Text {
    if playtests.saw_use(@build, @hardware, level, text) {
      @number_of(text) is some(number) and demand.variants.has(number)
    }
  }
}

// Whether a merged variant stands for one that was reported for this build and hardware class.
pub spec fn is_from_build(
  merged: Variant,
  playtests: Playtests,
  build: Name,
  hardware: Name,
  irrelevant: Irrelevant,
) -> Bool {
  any text: Text {
    playtests.recorded(build, hardware, text) is some(measured)
      and merging.stands_for(merged, measured.variant, irrelevant)
  }
}

pub fn Catalog.new(
  playtests: Playtests,
  build: Name,
  hardware: Name,
  irrelevant: Irrelevant,
) -> Catalog {
  claim every group in result.groups {
    is_from_build(group.variant, playtests, build, hardware, irrelevant)
  }

  claim Source { playtests, build, hardware, irrelevant }.is_workload(
    result.work, result.groups, result.prices,
  )
  claim result.build == build and result.hardware == hardware
  claim every text: Text {
    if playtests.recorded(build, hardware, text) is some(measured) {
      result.number_of(text) is some(number)
        and result.groups.get(number) is some(group)
        and merging.stands_for(group.variant, measured.variant, irrelevant)
    }
  }

  Reported { variants: reported, positions } = playtests.variants_of(build, hardware)
  groups = merging.merge(reported.map(measured => measured.variant), irrelevant)
  homes = homes_of(groups, reported.size)
  prove every member, measured in reported {
    groups.get(homes[member]) is some(group)
      and merging.stands_for(group.variant, measured.variant, irrelevant)
  }

  spec source = Source { playtests, build, hardware, irrelevant }
  prove every group in groups { source.has_members(group, reported) }
  (work, price_list) = prices.workload_of(groups, reported, proof_only(source), piece => {
    playtests.piece_time(build, hardware, piece)
  })

  Catalog { build, hardware, groups, work: Frozen.of(work), prices: price_list, positions, homes }
}

// Returns the position of each member's group.
fn homes_of(groups: [Group], members: Size) -> List<Size> {
  claim result.size == members
  claim every group in groups {
    every member in group.members { member < members and is_home(groups, result[member], member) }
  }

  var homes = List.filled(members, Size(0))
  for position, group in groups {
    for member in group.members { homes[member] = position }
  }

  homes
}

spec fn is_home(groups: [Group], position: Int, member: Size) -> Bool {
  groups.get(position) is some(group) and group.members.has(member)
}

// Returns the share of a level's sessions that first used each variant and each piece there. A
// session counts once, even if it used several members of a group, or several users of a piece.
pub fn Catalog.demand_in(self, playtests: Playtests, level: Name) -> Demand {
  claim @covers(result, playtests, level)

  variant_users = playtests.first_users_by(@build, @hardware, level, text => @number_of(text))
  var demand = Demand {}, piece_users = Map<Size, BitSet>()
  visitors = playtests.visitors_of(@build, @hardware, level).count()
  for variant, users in variant_users {
    demand.variants[variant] = units.chance_of(users.count(), visitors)
    for piece in @work.needs[variant] { piece_users.get_or_insert(piece, BitSet()).add_all(users) }
  }

  for piece, users in piece_users {
    demand.pieces[piece] = units.chance_of(users.count(), visitors)
  }

  demand
}
