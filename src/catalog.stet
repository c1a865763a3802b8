// One build's variants on one hardware class, merged and numbered for planning.
import bitset { BitSet }
import ./chooser { Demand }
import ./merging { Group, Irrelevant }
import ./playtests { Measured, Playtests }
import ./preparation { Workload }
import ./units { Micros, Name }
import ./variants { Variant }

pub type Catalog {
  pub readonly build: Name,
  pub readonly hardware: Name,
  pub readonly groups: List<Group>,  // A group's position is its variant's number in `work`.
  pub readonly work: Frozen<Workload>,
  positions: Map<Text, Size>,  // each reported variant's group, by its text
}

// Whether a merged variant stands for one that was reported for this build and hardware class.
pub spec fn is_from_build(
  merged: Variant,
  playtests: Playtests,
  build: Name,
  hardware: Name,
  irrelevant: Irrelevant,
) -> Bool {
  any text: Text {
    playtests.recorded(build, hardware, text) is some(variant)
      and merging.stands_for(merged, variant, irrelevant)
  }
}

pub fn Catalog.new(
  playtests: Playtests,
  build: Name,
  hardware: Name,
  irrelevant: Irrelevant,
) -> Catalog {
  claim every group in result.groups {
    is_from_build(group.variant, playtests, build, hardware, irrelevant)
  }

  reported = playtests.variants_of(build, hardware)
  groups = merging.merge(reported.map(measured => measured.variant), irrelevant)

  var positions = Map<Text, Size>()
  for position, group in groups {
    for member in group.members { positions[reported[member].variant.text()] = position }
  }

  work = workload_of(groups, reported, piece => {
    playtests.piece_time(build, hardware, piece) else panic("a piece is saved with its variant")
  })

  Catalog { build, hardware, groups, work: Frozen.of(work), positions }
}

// A group needs every piece that any of its members does. The slowest of their own times becomes
// one more piece, which no other group shares.
fn workload_of(groups: [Group], reported: [Measured], time_of: fn(Name) -> Micros) -> Workload {
  var times = List<Micros>(), needs = List<List<Size>>(), numbers = Map<Name, Size>()
  for group in groups {
    var needed = List<Size>(), own_time: Micros = 0
    for member in group.members {
      own_time = max(own_time, reported[member].own_time)
      for piece in reported[member].pieces {
        number = numbers.get_or_insert(piece, times.size)
        if number == times.size { times.push(time_of(piece)) }
        needed.push(number)
      }
    }

    needed.push(times.size)
    times.push(own_time)
    needed.sort()
    needed.dedup()
    needs.push(needed)
  }

  Workload { times, needs }
}

// Returns the share of a level's sessions that first used each variant and each piece there. A
// session counts once, even if it used several members of a group, or several users of a piece.
pub fn Catalog.demand_in(self, playtests: Playtests, level: Name) -> Demand {
  var variant_users = Map<Size, BitSet>(), piece_users = Map<Size, BitSet>()
  playtests.each_first_use(@build, @hardware, level, (text, users) => {
    variant = @positions.get(text) else panic("a first use is saved with its variant")
    variant_users.get_or_insert(variant, BitSet()).add_all(users)
  })

  var demand = Demand {}
  visitors = playtests.visitors_of(@build, @hardware, level).count()
  for variant, users in variant_users {
    demand.variants[variant] = units.chance_of(users.count(), visitors)
    for piece in @work.needs[variant] { piece_users.get_or_insert(piece, BitSet()).add_all(users) }
  }

  for piece, users in piece_users {
    demand.pieces[piece] = units.chance_of(users.count(), visitors)
  }

  demand
}
