import ./plans { Order }

const krykkja_at_malangen = Trip {
  week: 0,
  boat: :krykkja,
  ground: :malangen,
  net: :trawl,
  neighbors: 0,
}

fn usual_catches(trip: Trip) -> List<Int> { Species.all.map(species => trip.usual_catch(species)) }

test "each net brings up a different mixture" {
  expect usual_catches(krykkja_at_malangen) == [1225, 1036, 1352, 103]
  expect usual_catches(Trip { ..krykkja_at_malangen, net: :seine }) == [549, 750, 380, 20]
  expect usual_catches(Trip { ..krykkja_at_malangen, net: :gillnet }) == [971, 286, 929, 45]
}

test "a poor week or a crowd costs the wanted fish, but spares no redfish" {
  expect usual_catches(Trip { ..krykkja_at_malangen, week: 7 }) == [659, 558, 728, 103]
  expect usual_catches(Trip { ..krykkja_at_malangen, neighbors: 2 }) == [931, 787, 1027, 103]
}

test "a trip costs more with a heavier net, and farther from home" {
  expect krykkja_at_malangen.daily_cost() == 5500 + 9000 + 60 * 20
  expect Trip { ..krykkja_at_malangen, ground: :nordkapp }.daily_cost() == 5500 + 9000 + 110 * 20
  expect Trip { ..krykkja_at_malangen, ground: :fugloy, net: :seine }.daily_cost() == 5500 + 4000
}

test "neighbors are the other boats on that ground in that week" {
  var plan = Plan.habitual()
  plan.set(1, :lunde, Order { ground: :vestfjord, net: :seine })
  plan.set(1, :havorn, Order { ground: none, net: :trawl })
  expect planned(plan, 0, :terna, gale: none)?.neighbors == 0
  expect planned(plan, 1, :terna, gale: none)?.neighbors == 1
  expect planned(plan, 1, :havorn, gale: none) is none
  expect considered(plan, 1, :havorn, :vestfjord, gale: none).neighbors == 2
}
