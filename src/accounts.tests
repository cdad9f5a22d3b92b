import ./fishery { Net, week_count }
import ./plans { Order }
import ./seas { sea_of }

fn with_left(species: Species, left: Int) -> Books {
  var books = Books.new()
  books.weights[Int(species)] = species.allowance - left
  books
}

fn open_grounds(books: Books) -> List<Ground> { Ground.all.filter(ground => books.is_open(ground)) }

test "a species with no allowance left closes the grounds where it's found" {
  expect open_grounds(with_left(:cod, 0)) == [:egga, :fugloy]
  expect open_grounds(with_left(:haddock, 0)) == [:rost]
  expect open_grounds(with_left(:saithe, -5)) == [:vestfjord, :nordkapp]
  expect open_grounds(with_left(:redfish, 0)).is_empty()
  expect open_grounds(with_left(:redfish, 1)).size == 6
}

test "the last kilogram of redfish gives every boat one more day, and no more" {
  var books = with_left(:redfish, 1)
  fleet = books.fish_week(Plan.habitual(), 0, sea_of(1), gale: none)
  expect fleet.map(haul => haul.days) == [1, 1, 1, 1, 1]
  expect books.left(:redfish) == 1 - fleet.sum(haul => haul.daily_catch(:redfish))
}

test "boats on grounds with no cod go on after the cod has run out" {
  var books = with_left(:cod, 1)
  fleet = books.fish_week(Plan.habitual(), 0, sea_of(1), gale: none)
  expect fleet.map(haul => haul.days) == [1, 1, 6, 6, 1]
}

test "a boat that's in port, or shut out, neither earns nor pays" {
  var books = with_left(:cod, 0), plan = Plan.habitual()
  plan.set(0, :skarven, Order { ground: none, net: :trawl })
  _ = books.fish_week(plan, 0, sea_of(1), gale: none)
  expect Boat.all.filter(boat => books.earned(boat) != 0) == [:krykkja]
}

test "a boat that's shut out brings home the same haul from any sea" (seed: Int) {
  var books = with_left(:redfish, 0), other_books = with_left(:redfish, 0)
  expect books.fish_week(Plan.habitual(), 0, sea_of(seed), gale: none)
    == other_books.fish_week(Plan.habitual(), 0, sea_of(1), gale: none)
}

test "a ground can close before the gale lets a boat go, and a day held isn't a day cut short" {
  (days, is_cut_short) = each((5, true), (6, false))
  var books = with_left(:redfish, 1)
  fleet = books.fish_week(Plan.habitual(), 0, sea_of(1), Gale { center: :rost, days })
  expect fleet.map(haul => haul.days) == [0, 0, 1, 1, 1]
  expect fleet[0].is_cut_short() == is_cut_short and books.earned(:terna) == 0
}

test "while the whole fleet is held, the last of an allowance waits for the first boats out" {
  var books = with_left(:redfish, 1), plan = Plan.habitual()
  plan.weeks[0] = [Order { ground: :egga, net: :trawl }; boat_count]
  fleet = books.fish_week(plan, 0, sea_of(1), Gale { center: :egga, days: 4 })
  expect fleet.map(haul => haul.days) == [0, 0, 0, 1, 1]
}

test "the poorest boat sets the score, even with a loss" {
  books = Books { earnings: [900, 500, -20, 700, -20] }
  expect books.score() == -20 and books.poorest_boat() == :krykkja
}

// This is written from the rules alone. It keeps a list of landings, and adds them up afresh.
data Landing { boat: Boat, species: Species, weight: Int }

fn total_landed(landings: [Landing], species: Species) -> Int {
  landings.filter(landing => landing.species == species).sum(landing => landing.weight)
}

// Monday is day 1.
pub fn is_held(boat: Boat, ground: Ground, day: Int, gale: Gale) -> Bool {
  is_covered = [-1, 0, 1].any(step => Int(gale.center) + step == Int(ground))
  is_covered and day <= if boat is :skarven | :havorn { gale.days / 2 } else { gale.days }
}

fn check_landings(sea: Sea, plan: Plan, gales: [Gale?; week_count]) {
  var books = Books.new(), landings = List<Landing>(), costs = Map<Boat, Int>()
  for week in 0..week_count {
    for day in 1..=6 {
      used_up = Species.all.filter(species => total_landed(landings, species) >= species.allowance)
      for boat in Boat.all {
        trip = trips.planned(plan, week, boat, gale: none) else continue
        if used_up.any(species => trip.ground.reputation(species) > 0) { continue }
        if gales[week] is some(gale) and is_held(boat, trip.ground, day, gale) { continue }
        costs.get_or_insert(boat, 0) += trip.daily_cost()
        for species in Species.all {
          landings.push(Landing { boat, species, weight: sea.daily_catch(trip, species) })
        }
      }
    }

    _ = books.fish_week(plan, week, sea, gales[week])
    for species in Species.all {
      expect books.caught(species) == total_landed(landings, species)
    }
  }

  for boat in Boat.all {
    own = landings.filter(landing => landing.boat == boat)
    sales = own.sum(landing => landing.weight * landing.species.price)
    expect books.earned(boat) == sales - (costs.get(boat) else 0)
  }
}

test "a season agrees with a plain list of landings" (seed: Int, plan: Plan) {
  check_landings(sea_of(seed), plan, [none; week_count])
}

test "a season with gales agrees with a plain list of landings" (
  seed: Int,
  plan: Plan,
  gales: [Gale?; week_count],
) {
  check_landings(sea_of(seed), plan, gales)
}
