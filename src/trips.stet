// One boat's week on one ground: what it costs, and what it catches for a given stock and luck.
import ./fishery { Boat, Days, Ground, Net, Percent, Species, Week, boat_count, days_per_week }
import ./gales { Gale }
import ./plans { Plan }

const daily_cost_per_mile = 20

// The catch is at its peak in a ground's best week, and falls away on each side to a floor.
const run_peak = 130
const run_fall_per_week = 12
const run_floor = 70

const percent_lost_per_neighbor = 12

pub type Neighbors = Int where 0 <= it < boat_count

// The best that the tables allow is about 5,500 kg a day.
pub type UsualCatch = Int where 0 <= it <= 10_000

pub data Trip {
  week: Week,
  boat: Boat,
  ground: Ground,
  net: Net,
  // The fleet's other boats that are ordered to the same ground that week, held in port or not.
  neighbors: Neighbors,
  // A gale holds the boat in port for this many days, from Monday.
  days_held: Days = 0,
}

// Returns the trip that the boat would make to this ground, if the others kept to the plan.
pub fn considered(plan: Plan, week: Week, boat: Boat, ground: Ground, gale: Gale?) -> Trip {
  neighbors = Boat.all.count(other => other != boat and plan.order(week, other).ground == ground)
  days_held = gale?.days_held(boat, ground) else 0
  Trip { week, boat, ground, net: plan.order(week, boat).net, neighbors, days_held }
}

// Returns none if the boat is to stay in port.
pub fn planned(plan: Plan, week: Week, boat: Boat, gale: Gale?) -> Trip? {
  claim result?.ground == plan.weeks[week][Int(boat)].ground
  claim if result is some(trip) {
    trip.week == week and trip.boat == boat and trip.net == plan.weeks[week][Int(boat)].net
  }

  claim if result is some(trip) {
    trip.neighbors == Boat.all.count(each => plan.weeks[week][Int(each)].ground == trip.ground) - 1
  }

  claim if result is some(trip) {
    trip.days_held == if gale is some(blowing) { blowing.days_held(boat, trip.ground) } else { 0 }
  }

  considered(plan, week, boat, try plan.order(week, boat).ground, gale)
}

// The days that the boat fishes if its ground stays open.
pub fn Trip.possible_days(self) -> Days {
  claim result + @days_held == 6

  days_per_week - @days_held
}

pub fn Trip.daily_cost(self) -> Int {
  miles_from_home = (@ground.miles - @boat.home.miles).abs()
  @boat.daily_cost + @net.daily_cost + miles_from_home * daily_cost_per_mile
}

pub fn Trip.daily_earnings(self, catch_of: fn(Species) -> Size) -> Int {
  Species.all.sum(species => catch_of(species) * species.price) - @daily_cost()
}

// How well the fish are running on this ground in this week.
pub fn Trip.run(self) -> Percent {
  max(run_peak - run_fall_per_week * (@week - @ground.best_week).abs(), run_floor)
}

// A day's catch if the ground lives up to its reputation, and luck is even. Redfish lie on the
// bottom all season, so a poor week or a crowded ground gives as many of them for less of the rest.
pub fn Trip.usual_catch(self, species: Species) -> UsualCatch {
  claim (result > 0) == @ground.holds(species)

  (run, share) = if species is :redfish {
    (100, 100)
  } else {
    (@run(), 100 - percent_lost_per_neighbor * @neighbors)
  }

  @ground.reputation(species) * @boat.power * @net.grips[Int(species)] * run * share / 100_000_000
}

pub fn daily_catch(usual: UsualCatch, stock: Percent, luck: Percent) -> Size {
  usual * stock * luck / 10_000
}
