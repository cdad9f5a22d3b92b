// Checks that the game is worth playing: careless plans lose, and a careful planner usually wins.
// The planner here uses only what a player can see.
import ./fishery { Boat, Ground, Net, Species, week_count }
import ./plans { Order, Plan, all_at_home_with }
import ./seasons { Season, season_after }
import ./trips { Trip }

const season_count = 40

// Fills in the weeks ahead, always giving the poorest boat its best trip that still fits the
// allowances. A trip is marked down by `redfish_price` for each kilogram of redfish.
fn draft(season: Season, redfish_price: Int) -> Plan {
  var plan = copy season.plan
  var free_weeks = Boat.all.map(_ => List<Int>())
  for week in season.reports.size..week_count {
    for boat in Boat.all {
      plan.set(week, boat, Order { ground: none, net: :seine })
      free_weeks[Int(boat)].push(week)
    }
  }

  var earned = Boat.all.map(boat => season.books.earned(boat))
  var left = Species.all.map(species => season.books.left(species))
  loop {
    idle = Boat.all.filter(each => not free_weeks[Int(each)].is_empty())
    boat = idle.min_by(each => earned[Int(each)]) else return plan
    choices = trips_open_to(boat, free_weeks[Int(boat)], plan)
    affordable = choices.filter(trip => fits(season, trip, left))
    best = affordable.max_by(trip => appeal(season, trip, redfish_price)) else {
      free_weeks[Int(boat)].clear()
      continue
    }

    plan.set(best.week, boat, Order { ground: best.ground, net: best.net })
    free_weeks[Int(boat)].retain(week => week != best.week)
    earned[Int(boat)] += guessed_earnings(season, best)
    for species in Species.all { left[Int(species)] -= guessed_weight(season, best, species) }
  }
}

fn trips_open_to(boat: Boat, weeks: [Int], plan: Plan) -> List<Trip> {
  var found = List<Trip>()
  for week in weeks {
    for ground in Ground.all {
      for net in Net.all {
        found.push(Trip { ..trips.considered(plan, week, boat, ground, gale: none), net })
      }
    }
  }

  found
}

fn fits(season: Season, trip: Trip, left: [Int]) -> Bool {
  present = Species.all.filter(species => trip.ground.holds(species))
  present.all(species => guessed_weight(season, trip, species) <= left[Int(species)])
}

fn appeal(season: Season, trip: Trip, redfish_price: Int) -> Int {
  guessed_earnings(season, trip) - redfish_price * guessed_weight(season, trip, :redfish)
}

fn guessed_weight(season: Season, trip: Trip, species: Species) -> Int {
  6 * season.chart.daily_guess(trip, species)
}

fn guessed_earnings(season: Season, trip: Trip) -> Int {
  6 * trip.daily_earnings(species => season.chart.daily_guess(trip, species))
}

// Adopts the draft that's projected to score best.
fn replan(edit season: Season) {
  drafts = [100, 300, 500, 800].map(price => draft(season, price))
  best = drafts.max_by(plan => {
    var trial = copy season
    trial.revise(plan)
    trial.outlook().range_of(books => books.score()).middle
  }) else panic("there are four drafts")

  season.revise(best)
}

pub fn played_carefully(number: Int) -> Season {
  var season = Season.new(number)
  while not season.is_over() {
    replan(edit season)
    _ = season.play_week()
  }

  season
}

fn count_wins(play: fn(Int) -> Season) -> Int {
  var wins = 0
  for number in 1..=season_count {
    if play(number).is_won() { wins += 1 }
  }

  wins
}

test "keeping every boat at home with one net hardly ever wins" {
  net = each(Net.all)
  expect count_wins(number => season_after(number, all_at_home_with(net), weeks: 8)) <= 2
}

test "a careful planner wins most seasons, and more than one who never looks at the hauls" {
  set_time_limit(120s)
  careful_wins = count_wins(number => played_carefully(number))
  stubborn_wins = count_wins(number => {
    var season = Season.new(number)
    replan(edit season)
    season.play_to_end()
    season
  })

  expect careful_wins >= 30 and careful_wins >= stubborn_wins + 5
}
