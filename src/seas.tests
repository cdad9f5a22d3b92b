import ./hauls { Haul }

// The sea of the season that has this number. Any other seed gives one too.
pub fn sea_of(seed: Int) -> Sea {
  var rng = random.new(seed)
  Sea.draw(edit rng, (_, species) => Estimate { bounds: stock_bounds(species) })
}

// Returns a luck with which this stock would have given the haul's catch, if there is one.
fn luck_for(haul: Haul, species: Species, stock: Percent) -> Percent? {
  (usual, caught) = (haul.trip.usual_catch(species), haul.daily_catch(species))
  luck = max((caught * 10_000).ceil_div(usual * stock), luck_bounds(species).low)
  if luck <= luck_bounds(species).high and daily_catch(usual, stock, luck) == caught {
    luck
  } else {
    none
  }
}

// Changes only the stocks and luck behind these hauls, so that the sea would have given them. Where
// several stocks could have, it takes the nearest to its own, which needn't be the real one.
pub fn fit_sea(take sea: Sea, hauls: [Haul]) -> Sea {
  for ground in Ground.all {
    seen = hauls.filter(haul => haul.days > 0 and haul.trip.ground == ground)
    for species in Species.all.filter(each => ground.holds(each)) {
      own = sea.stock(ground, species)
      Bounds { low, high } = stock_bounds(species)
      stocks = List.filled_by(high - low + 1, at => low + at)
      fitting = stocks.filter(each => seen.all(haul => luck_for(haul, species, each) is not none))
      stock = fitting.min_by(each => (each - own).abs()) else panic("the real stock fits")
      sea.stocks[Int(ground)][Int(species)] = stock
      for haul in seen {
        luck = luck_for(haul, species, stock) else panic("this stock fits")
        sea.lucks[haul.trip.week][Int(haul.trip.boat)][Int(species)] = luck
      }
    }
  }

  sea
}

test "a seed gives the same sea each time, and another seed a different one" {
  expect sea_of(1) == sea_of(1) and sea_of(1) != sea_of(2)
}

test "a drawn sea keeps to what's known" (
  seed: Int,
  known: Bounds,
  haul_count: u8,
  ground: Ground,
  species: Species,
) {
  var rng = random.new(seed)
  sea = Sea.draw(edit rng, (_, _) => Estimate { bounds: known, haul_count })
  expect known.has(sea.stock(ground, species))
}

test "each haul halves the odds of a stock that's twice as rich" {
  haul_count = each(0, 1, 2, 3)
  var rng = random.new(1), poor = 0, rich = 0
  for _ in 0..100_000 {
    stock = pick_stock(edit rng, Estimate { bounds: Bounds { low: 20, high: 42 }, haul_count })
    if stock == 21 { poor += 1 }
    if stock == 42 { rich += 1 }
  }

  expect (rich * 2.pow(haul_count) - poor).abs() < poor / 10
}

test "a trip catches just the species on its ground, and always some redfish" (
  seed: Int,
  trip: Trip,
) {
  sea = sea_of(seed)
  for species in Species.all {
    expect (sea.daily_catch(trip, species) > 0) == trip.ground.holds(species)
  }

  expect sea.daily_catch(trip, :redfish) > 0
}
