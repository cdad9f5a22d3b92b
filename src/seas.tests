fn sea_of(seed: Int) -> Sea {
  var rng = random.new(seed)
  Sea.draw(edit rng, (_, species) => stock_bounds(species))
}

test "a seed gives the same sea each time, and another seed a different one" {
  expect sea_of(1) == sea_of(1) and sea_of(1) != sea_of(2)
}

test "a drawn sea keeps to what's known" (
  seed: Int,
  known: Bounds,
  ground: Ground,
  species: Species,
) {
  var rng = random.new(seed)
  expect known.has(Sea.draw(edit rng, (_, _) => known).stock(ground, species))
}

test "a trip catches just the species on its ground, and always some redfish" (
  seed: Int,
  trip: Trip,
) {
  sea = sea_of(seed)
  for species in Species.all {
    expect (sea.daily_catch(trip, species) > 0) == trip.ground.holds(species)
  }

  expect sea.daily_catch(trip, :redfish) > 0
}
