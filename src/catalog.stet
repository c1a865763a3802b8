// A pool's variants, merged and numbered for planning.
import bitset { BitSet }
import ./chooser { Demand }
import ./merging { Group, Irrelevant }
import ./playtests { Playtests }
import ./pool { Borrowed, Pool }
import ./preparation { Workload }
import ./prices { Price, Source }
import ./units { Micros, Name }

pub type Catalog {
  pub readonly builds: List<Name>,
  pub readonly hardware: Name,
  pub readonly borrowed: List<Borrowed>,
  pub readonly groups: List<Group>,  // A group's position is its variant's number in `work`.
  pub readonly work: Frozen<Workload>,
  pub readonly prices: ProofOnly<List<Price>>,  // what each piece of `work` is
  positions: Map<Text, Size>,                   // each reported variant's position, by its text
  homes: List<Size>,                            // each reported variant's group, by its position
}

// The number of the merged variant for a reported variant's text. A shader that's gone has none.
pub fn Catalog.number_of(self, text: Str) -> Size? { @homes.get(try @positions.get(text)) }

// Whether a demand has each of this catalog's variants that a level was seen to use.
pub spec fn Catalog.covers(self, demand: Demand, playtests: Playtests, level: Name) -> Bool {
  every build in @builds {
    every text: Text {
      if playtests.saw_use(build, @hardware, level, text) and @number_of(text) is some(number) {
        demand.variants.has(number)
      }
    }
  }
}

// Whether it's for a pool's builds, and each of the pool's variants is in a group that stands for
// it.
pub spec fn Catalog.has_all_of(self, pool: Pool, irrelevant: Irrelevant) -> Bool {
  @builds == pool.builds and @hardware == pool.hardware and every text: Text {
    if pool.reported.get(text) is some(measured) {
      @number_of(text) is some(number)
        and @groups.get(number) is some(group)
        and merging.stands_for(group.variant, measured.variant, irrelevant)
    }
  }
}

pub fn Catalog.new(playtests: Playtests, take pool: Pool, irrelevant: Irrelevant) -> Catalog {
  proved require pool.reported.has_all_texts()
  claim Source { playtests, pool: old pool, irrelevant }.is_workload(
    result.work, result.groups, result.prices,
  )
  claim result.has_all_of(old pool, irrelevant) and merging.are_distinct(result.groups)

  reported = pool.reported.variants
  groups = merging.merge(reported.map(measured => measured.variant), irrelevant)
  homes = homes_of(groups, reported.size)
  prove every member, measured in reported {
    groups.get(homes[member]) is some(group)
      and merging.stands_for(group.variant, measured.variant, irrelevant)
  }

  spec source = Source { playtests, pool, irrelevant }
  prove every group in groups { source.has_members(group, reported) }
  (work, price_list) = prices.workload_of(groups, reported, proof_only(source), piece => {
    pool.piece_time(playtests, piece)
  })

  Catalog {
    builds: pool.builds,
    hardware: pool.hardware,
    borrowed: pool.borrowed,
    groups,
    work: Frozen.of(work),
    prices: price_list,
    positions: pool.reported.positions,
    homes,
  }
}

// Returns the position of each member's group.
fn homes_of(groups: [Group], members: Size) -> List<Size> {
  claim result.size == members
  claim every group in groups {
    every member in group.members { member < members and is_home(groups, result[member], member) }
  }

  var homes = List.filled(members, Size(0))
  for position, group in groups {
    for member in group.members { homes[member] = position }
  }

  homes
}

spec fn is_home(groups: [Group], position: Int, member: Size) -> Bool {
  groups.get(position) is some(group) and group.members.has(member)
}

// Some sessions of one build, for each variant and each piece.
pub data Users { variants: Map<Size, BitSet> = Map(), pieces: Map<Size, BitSet> = Map() }

// The sessions that first used each variant and each piece in a level.
pub fn Catalog.users_in(self, playtests: Playtests, build: Name, level: Name) -> Users {
  claim every text: Text {
    if playtests.saw_use(build, @hardware, level, text) and @number_of(text) is some(number) {
      result.variants.has(number)
    }
  }

  variants = playtests.first_users_by(build, @hardware, level, text => @number_of(text))
  var pieces = Map<Size, BitSet>()
  for variant, users in variants {
    for piece in @work.needs[variant] { pieces.get_or_insert(piece, BitSet()).add_all(users) }
  }

  Users { variants, pieces }
}

pub fn Catalog.count_visitors(self, playtests: Playtests, level: Name) -> Size {
  @builds.sum(build => playtests.visitors_of(build, @hardware, level).count())
}

pub fn Catalog.count_rows_in(self, playtests: Playtests, level: Name) -> Int {
  @builds.sum(build => playtests.count_variants_in(build, @hardware, level))
}
