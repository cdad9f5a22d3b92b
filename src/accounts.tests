import random
import ./fishery { Net, week_count }
import ./plans { Order }
import ./seas

fn sea_of(seed: Int) -> Sea {
  var rng = random.new(seed)
  Sea.draw(edit rng, (_, species) => seas.Estimate { bounds: seas.stock_bounds(species) })
}

fn with_left(species: Species, left: Int) -> Books {
  var books = Books.new()
  books.weights[Int(species)] = species.allowance - left
  books
}

fn open_grounds(books: Books) -> List<Ground> { Ground.all.filter(ground => books.is_open(ground)) }

test "a species with no allowance left closes the grounds where it's found" {
  expect open_grounds(with_left(:cod, 0)) == [:egga, :fugloy]
  expect open_grounds(with_left(:haddock, 0)) == [:rost]
  expect open_grounds(with_left(:saithe, -5)) == [:vestfjord, :nordkapp]
  expect open_grounds(with_left(:redfish, 0)).is_empty()
  expect open_grounds(with_left(:redfish, 1)).size == 6
}

test "the last kilogram of redfish gives every boat one more day, and no more" {
  var books = with_left(:redfish, 1)
  fleet = books.fish_week(Plan.habitual(), 0, sea_of(1))
  expect fleet.map(haul => haul.days) == [1, 1, 1, 1, 1]
  expect books.left(:redfish) == 1 - fleet.sum(haul => haul.daily_catch(:redfish))
}

test "boats on grounds with no cod go on after the cod has run out" {
  var books = with_left(:cod, 1)
  fleet = books.fish_week(Plan.habitual(), 0, sea_of(1))
  expect fleet.map(haul => haul.days) == [1, 1, 6, 6, 1]
}

test "a boat that's in port, or shut out, neither earns nor pays" {
  var books = with_left(:cod, 0), plan = Plan.habitual()
  plan.set(0, :skarven, Order { ground: none, net: :trawl })
  _ = books.fish_week(plan, 0, sea_of(1))
  expect Boat.all.filter(boat => books.earned(boat) != 0) == [:krykkja]
}

test "a boat that's shut out brings home the same haul from any sea" (seed: Int) {
  var books = with_left(:redfish, 0), other_books = with_left(:redfish, 0)
  expect books.fish_week(Plan.habitual(), 0, sea_of(seed))
    == other_books.fish_week(Plan.habitual(), 0, sea_of(1))
}

test "the poorest boat sets the score, even with a loss" {
  books = Books { earnings: [900, 500, -20, 700, -20] }
  expect books.score() == -20 and books.poorest_boat() == :krykkja
}

// This is written from the rules alone. It keeps a list of landings, and adds them up afresh.
data Landing { boat: Boat, species: Species, weight: Int }

fn total_landed(landings: [Landing], species: Species) -> Int {
  landings.filter(landing => landing.species == species).sum(landing => landing.weight)
}

test "a season agrees with a plain list of landings" (seed: Int, plan: Plan) {
  sea = sea_of(seed)
  var books = Books.new(), landings = List<Landing>(), costs = Map<Boat, Int>()
  for week in 0..week_count {
    for _ in 0..6 {
      used_up = Species.all.filter(species => total_landed(landings, species) >= species.allowance)
      for boat in Boat.all {
        trip = trips.planned(plan, week, boat) else continue
        if used_up.any(species => trip.ground.reputation(species) > 0) { continue }
        costs.get_or_insert(boat, 0) += trip.daily_cost()
        for species in Species.all {
          landings.push(Landing { boat, species, weight: sea.daily_catch(trip, species) })
        }
      }
    }

    _ = books.fish_week(plan, week, sea)
    for species in Species.all {
      expect books.caught(species) == total_landed(landings, species)
    }
  }

  for boat in Boat.all {
    own = landings.filter(landing => landing.boat == boat)
    sales = own.sum(landing => landing.weight * landing.species.price)
    expect books.earned(boat) == sales - (costs.get(boat) else 0)
  }
}
