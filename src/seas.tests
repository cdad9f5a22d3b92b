fn sea_of(seed: Int) -> Sea {
  var rng = random.new(seed)
  Sea.draw(edit rng, (_, species) => Estimate { bounds: stock_bounds(species) })
}

test "a seed gives the same sea each time, and another seed a different one" {
  expect sea_of(1) == sea_of(1) and sea_of(1) != sea_of(2)
}

test "a drawn sea keeps to what's known" (
  seed: Int,
  known: Bounds,
  haul_count: u8,
  ground: Ground,
  species: Species,
) {
  var rng = random.new(seed)
  sea = Sea.draw(edit rng, (_, _) => Estimate { bounds: known, haul_count })
  expect known.has(sea.stock(ground, species))
}

test "each haul halves the odds of a stock that's twice as rich" {
  haul_count = each(0, 1, 2, 3)
  var rng = random.new(1), poor = 0, rich = 0
  for _ in 0..100_000 {
    stock = pick_stock(edit rng, Estimate { bounds: Bounds { low: 20, high: 42 }, haul_count })
    if stock == 21 { poor += 1 }
    if stock == 42 { rich += 1 }
  }

  expect (rich * 2.pow(haul_count) - poor).abs() < poor / 10
}

test "a trip catches just the species on its ground, and always some redfish" (
  seed: Int,
  trip: Trip,
) {
  sea = sea_of(seed)
  for species in Species.all {
    expect (sea.daily_catch(trip, species) > 0) == trip.ground.holds(species)
  }

  expect sea.daily_catch(trip, :redfish) > 0
}
