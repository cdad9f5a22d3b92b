import ./fishery { Ground, Net }
import ./gales { all_gales }
import ./plans { Order, all_at_home_with, staying_on, steady_plan }
import ./seas { sea_of }
import ./seasons { Season, SeasonNumber, played, season_after, season_in_third_gale, season_with }

fn width(range: Range) -> Int { range.high - range.low }

test "a range leaves out the 24 lowest and the 24 highest outcomes" {
  expect likely_range(List.filled_by(500, i => 500 - i))
    == Range { low: 25, middle: 251, high: 476 }
}

test "every season starts with the same projection, whatever its sea" (seed: SeasonNumber) {
  expect Season.new(seed).outlook() == Season.new(1).outlook()
}

test "the projection warns that habit will close the grounds" {
  outlook = Season.new(1).outlook()
  expect outlook.odds_of(books => books.is_used_up(:redfish)) >= 95
  expect outlook.odds_of_closure(0, :terna) == 0 and outlook.odds_of_closure(7, :terna) >= 95
  expect outlook.redfish_left(0).middle > outlook.redfish_left(1).middle > 0
}

test "a boat that stays in port is projected to earn nothing, and risks no closure" {
  var plan = Plan.habitual()
  for week in 0..week_count { plan.set(week, :lunde, Order { ground: none, net: :seine }) }
  outlook = project(plan, 0, Books.new(), Chart.new(), gale: none)
  expect outlook.range_of(books => books.earned(:lunde)) == Range { low: 0, middle: 0, high: 0 }
  expect outlook.odds_of_closure(7, :lunde) == 0
}

test "what the hauls teach narrows the projection of the weeks ahead" {
  plan = all_at_home_with(:seine)
  season = season_after(each(1..=10), plan, weeks: 1)
  unlearned = project(plan, 1, season.books, Chart.new(), gale: none)
    .range_of(books => books.caught(:redfish))
  expect width(season.outlook().range_of(books => books.caught(:redfish))) < width(unlearned)
}

test "a haul can widen the season's range" {
  var season = season_after(57, staying_on([:vestfjord; 5], :gillnet), weeks: 1)
  before = season.outlook().range_of(books => books.score())
  _ = season.play_week()
  expect width(season.outlook().range_of(books => books.score())) > width(before)
}

test "when the season is over, the projection is the result" (seed: SeasonNumber, plan: Plan) {
  season = season_after(seed, plan, weeks: 8)
  score = season.books.score()
  expect season.outlook().range_of(books => books.score())
    == Range { low: score, middle: score, high: score }
}

test "about nine seasons in ten end inside the projected range" {
  weeks_played = each(0, 1, 4)
  net = each(Net.seine, Net.gillnet)
  var hits = 0
  for seed in 1..=200 {
    var season = season_after(seed, all_at_home_with(net), weeks_played)
    range = season.outlook().range_of(books => books.score())
    season.play_to_end()
    if range.low <= season.books.score() <= range.high { hits += 1 }
  }

  expect 160 <= hits <= 196
}

test "each boat's earnings and each species' catch end in their ranges about as often" {
  weeks_played = each(0, 4)
  var boat_hits = [0; boat_count], species_hits = [0; species_count]
  for seed in 1..=200 {
    var season = season_after(seed, all_at_home_with(:seine), weeks_played)
    outlook = season.outlook()
    season.play_to_end()
    for boat in Boat.all {
      range = outlook.range_of(books => books.earned(boat))
      if range.low <= season.books.earned(boat) <= range.high { boat_hits[Int(boat)] += 1 }
    }

    for species in Species.all {
      range = outlook.range_of(books => books.caught(species))
      if range.low <= season.books.caught(species) <= range.high { species_hits[Int(species)] += 1 }
    }
  }

  for hits in boat_hits { expect 160 <= hits <= 196 }
  for hits in species_hits { expect 160 <= hits <= 196 }
}

test "a fleet that's spread over five grounds can trust its ranges after two weeks" {
  plan = staying_on([:rost, :nordkapp, :malangen, :vestfjord, :egga], :seine)
  var hits = 0
  for seed in 1..=200 {
    var season = season_after(seed, plan, weeks: 2)
    range = season.outlook().range_of(books => books.earned(:havorn))
    season.play_to_end()
    if range.low <= season.books.earned(:havorn) <= range.high { hits += 1 }
  }

  expect 160 <= hits <= 196
}

test "the first week's range for the redfish can be trusted" {
  grounds: List<Ground> = [:nordkapp, :vestfjord, :vestfjord, :nordkapp, :fugloy]
  nets: List<Net> = [:gillnet, :gillnet, :seine, :seine, :gillnet]
  plan = steady_plan(boat => Order { ground: grounds[Int(boat)], net: nets[Int(boat)] })
  range =
    project(plan, 0, Books.new(), Chart.new(), gale: none).range_of(books => books.caught(:redfish))
  var hits = 0
  for seed in 1..=3000 {
    if range.low <= season_after(seed, plan, weeks: 8).books.caught(:redfish) <= range.high {
      hits += 1
    }
  }

  expect 2400 <= hits <= 2940
}

// There are no trawls, which would end the season early.
fn random_steady_plan(edit rng: random.Rng) -> Plan {
  steady_plan(_ => {
    net: Net = if rng.below(4) == 0 { :gillnet } else { :seine }
    Order { ground: Ground.all[rng.below(6)], net }
  })
}

// Every figure that the planner projects: the score, each boat's earnings and each species' catch.
fn figures_of(books: Books) -> List<Int> {
  Boat.all.map(boat => books.earned(boat))
    + Species.all.map(species => books.caught(species))
    + [books.score()]
}

data Tally { under_low: Int = 0, under_middle: Int = 0, over_middle: Int = 0, over_high: Int = 0 }

// If the imagined seas are as likely as the real one, the real figure is like one more of theirs.
// It's then under the range one time in twenty, over it as often, and as often under the middle as
// over it. The limits are over four standard deviations from that.
test "projections lean neither way, whatever the plan and however much has been learned" {
  set_time_limit(120s)
  (weeks_played, has_gales) =
    each([1, 2, 3, 5, 7].map(weeks => (weeks, false)) + [(0, true), (3, true)])
  var rng = random.new(-weeks_played), tallies = [Tally {}; 10]
  for seed in 1..=800 {
    var season = season_after(seed, random_steady_plan(edit rng), weeks_played, has_gales)
    imagined = season.outlook().futures.map(future => figures_of(future.books))
    season.play_to_end()
    for at, real in figures_of(season.books) {
      range = likely_range(imagined.map(figures => figures[at]))
      if real < range.low { tallies[at].under_low += 1 }
      if real < range.middle { tallies[at].under_middle += 1 }
      if real > range.middle { tallies[at].over_middle += 1 }
      if real > range.high { tallies[at].over_high += 1 }
    }
  }

  for tally in tallies {
    expect tally.under_low <= 66 and tally.over_high <= 66
    expect (tally.under_middle - tally.over_middle).abs() <= 120
  }
}

// Every season starts with the same imagined seas, so a flaw in them doesn't even out over seasons,
// and each plan has to be judged by itself.
test "before any haul, each range of each plan holds about nine real seasons in ten" {
  set_time_limit(120s)
  seas = List.filled_by(2000, at => sea_of(at + 1))
  var rng = random.new(-1)
  for _ in 0..60 {
    plan = random_steady_plan(edit rng)
    outlook = project(plan, 0, Books.new(), Chart.new(), gale: none)
    real = seas.map(sea => figures_of(play_out(plan, 0, Books.new(), sea, none).books))
    for at in 0..10 {
      range = outlook.range_of(books => figures_of(books)[at])
      expect real.count(figures => range.low <= figures[at] <= range.high) >= 1680
    }
  }
}

// This is for the same reason. Each plan meets another of the 24 gales in its first week.
test "before any haul, each range holds about nine real seasons with gales in ten" {
  set_time_limit(120s)
  var rng = random.new(-2)
  for gale in all_gales() {
    plan = random_steady_plan(edit rng)
    outlook = project(plan, 0, Books.new(), Chart.new(), gale)
    real = List.filled_by(1000, at => {
      figures_of(played(season_with([gale], number: at + 1), plan, weeks: 8).books)
    })

    for at in 0..10 {
      range = outlook.range_of(books => figures_of(books)[at])
      expect 840 <= real.count(figures => range.low <= figures[at] <= range.high) <= 960
    }
  }
}

test "the projection uses the announced gale, and no later one" (first: Gale, later: [Gale; 7]) {
  outlook = season_with([first]).outlook()
  expect season_with([first] + later).outlook() == outlook
  expect outlook.redfish_left(0) != Season.new(7).outlook().redfish_left(0)
}

test "a boat that will be held all week risks no closure, and one that's let go too late does" {
  expect season_in_third_gale(days: 6).outlook().odds_of_closure(2, :terna) == 0
  expect season_in_third_gale(days: 5).outlook().odds_of_closure(2, :terna) >= 50
}

test "no gale is imagined once every ground is closed" {
  outlook = season_in_third_gale(days: 3).outlook()
  for boat in Boat.all { expect outlook.odds_of_closure(7, boat) == 100 }
}

test "no season's sea comes from the seed of the imagined ones" {
  expect SeasonNumber.of(imagination_seed) is none
}

fn plain_range(outcomes: [Int]) -> Range {
  sorted = outcomes.sorted()
  Range { low: sorted[24], middle: sorted[250], high: sorted[475] }
}

// This plays the 500 seas side by side, and works out each week's figures as it goes.
test "a projection agrees with a plain replay of the weeks ahead" (
  seed: SeasonNumber,
  plan: Plan,
  weeks_played: Week,
  has_gales: Bool,
) {
  season = season_after(seed, plan, weeks_played, has_gales)
  outlook = season.outlook()

  var rng = random.new(0), seas = List<Sea>(), all_books = List.filled(500, season.books)
  for _ in 0..500 {
    seas.push(Sea.draw(edit rng, (ground, species) => season.chart.estimate(ground, species)))
  }

  var gale_rng = random.stream(0, 1)
  weathers = List.filled_by(500, _ => Weather.draw(edit gale_rng))
  for week in weeks_played..8 {
    var cut_short = List<Boat>()
    for at, sea in seas {
      var gale: Gale? = if week == weeks_played {
        season.announced_gale()
      } else {
        weathers[at].secret_gale(week)
      }

      if not has_gales or Ground.all.all(each => not all_books[at].is_open(each)) { gale = none }
      for haul in all_books[at].fish_week(plan, week, sea, gale) {
        if haul.days + haul.trip.days_held < 6 { cut_short.push(haul.trip.boat) }
      }
    }

    for boat in Boat.all {
      expect outlook.odds_of_closure(week, boat) == cut_short.count(each => each == boat) / 5
    }

    expect outlook.redfish_left(week)
      == plain_range(all_books.map(books => 7000 - books.caught(:redfish)))
  }

  for boat in Boat.all {
    earnings = all_books.map(books => books.earned(boat))
    expect outlook.range_of(books => books.earned(boat)) == plain_range(earnings)
    expect outlook.odds_of(books => books.earned(boat) >= 300_000)
      == earnings.count(earned => earned >= 300_000) / 5
  }
}
