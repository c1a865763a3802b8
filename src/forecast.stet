// Adds up what several levels will need, each weighted by the chance that a player gets there.
import ./chooser { Demand }
import ./preparation { Preparation }
import ./units { certain, Chance, Name }

// The level where a variant is likeliest to be first used, and the chance of that. `position` is
// where the plan lists it, or the next screen that it's behind, and the first wins a tie.
data Place { level: Name, chance: Chance, position: Size = 0 }

pub type Forecast { pub readonly demand: Demand = Demand {}, places: Map<Size, Place> = Map() }

pub fn Forecast.new() -> Forecast { Forecast {} }

pub fn of_level(level: Name, take demand: Demand) -> Forecast {
  claim identical(result.demand, old demand)

  var places = Map<Size, Place>()
  for variant, chance in demand.variants { places[variant] = Place { level, chance } }
  Forecast { demand, places }
}

// Adds a forecast for somewhere that a player gets to with the chance `reach`. The chances add, so
// it's for the caller to count each player once.
pub fn Forecast.add(edit self, other: Forecast, reach: Chance, position: Size) {
  claim every variant: Size {
    @demand.variants.has(variant)
      == ((old @demand.variants).has(variant) or other.demand.variants.has(variant))
  }

  add_chances(edit @demand.variants, other.demand.variants, reach)
  add_chances(edit @demand.pieces, other.demand.pieces, reach)
  for variant, place in other.places {
    chance = both(reach, place.chance)
    if @places.get(variant) is some(best) and (-best.chance, best.position) < (-chance, position) {
      continue
    }

    @places[variant] = Place { level: place.level, chance, position }
  }
}

// The chances are estimates from different sets of sessions, so their sum can pass certainty.
fn add_chances(edit totals: Map<Size, Chance>, chances: Map<Size, Chance>, reach: Chance) {
  claim every key: Size {
    totals.has(key) == ((old totals).has(key) or chances.has(key))
  }

  for key, chance in chances {
    edit total = totals.get_or_insert(key, 0)
    total = min(total + both(reach, chance), certain)
  }
}

fn both(a: Chance, b: Chance) -> Chance { (a * b).ceil_div(certain) }

// Replaces the chances of some of its variants and pieces.
pub fn Forecast.correct(edit self, corrected: Demand) {
  for variant, chance in corrected.variants { @demand.variants[variant] = chance }
  for piece, chance in corrected.pieces { @demand.pieces[piece] = chance }
}

// Drops what a list takes care of.
pub fn Forecast.remove_prepared(edit self, list: Preparation) {
  @demand.pieces.retain((piece, _) => not list.is_paid[piece])
  for choice in list.chosen {
    @demand.variants.swap_remove(choice.variant)
    @places.swap_remove(choice.variant)
  }
}

// Returns how likely a variant of this forecast is to be needed, and the likeliest level for that.
pub fn Forecast.need_for(self, variant: Size) -> (Chance, Name) {
  chance = @demand.variants.get(variant) else panic("the variant is in the forecast")
  place = @places.get(variant) else panic("each variant in demand has a place")
  (chance, place.level)
}
