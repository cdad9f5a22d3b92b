import ./gales { fit_weather }
import ./plans { Order, all_in_port }
import ./seas { fit_sea }

// Starts a season, puts in the plan, and plays that many weeks of it.
pub fn season_after(
  number: SeasonNumber,
  plan: Plan,
  weeks: Int,
  has_gales: Bool = false,
) -> Season {
  played(Season.new(number, has_gales), plan, weeks)
}

// The same for a season that's already set up, such as one with chosen gales.
pub fn played(take season: Season, plan: Plan, weeks: Int) -> Season {
  season.revise(plan)
  for _ in 0..weeks { _ = season.play_week() }
  season
}

// The same season so far under another number, whose sea is made to give the reported hauls. It
// has just those of this season's gales that had been announced by the end of the reports.
pub fn twin_season(season: Season, number: SeasonNumber, reports: [Report]) -> Season {
  hauls = reports.flat_map(report => copy report.hauls)
  var announced = reports.filter_map(report => report.gale)
  if Week.of(reports.size) is some(next) {
    books = reports.last()?.books_after else Books.new()
    gale = season.weather?.announce(next, books.is_every_ground_closed())
    if gale is some(known) { announced.push(known) }
  }

  other = Season.new(number, season.has_gales())
  weather = other.weather.map(own => fit_weather(own, announced))
  Season { ..season, number, sea: fit_sea(other.sea, hauls), weather }
}

// A season whose first gales are these. Its stocks, its luck and its later gales are its number's.
pub fn season_with(gales: [Gale], number: SeasonNumber = 7) -> Season {
  season = Season.new(number, has_gales: true)
  Season { ..season, weather: season.weather.map(weather => fit_weather(weather, gales)) }
}

// Season 7, with a first gale that holds Terna, Lunde and Skarven for part of the week.
pub fn five_day_gale() -> Season { season_with([Gale { center: :vestfjord, days: 5 }]) }

// Season 7, with a first gale that holds Terna and Lunde all week.
pub fn six_day_gale() -> Season { season_with([Gale { center: :rost, days: 6 }]) }

// Season 7 after two weeks. The redfish runs out in week 3, whose gale lasts for these days.
pub fn season_in_third_gale(days: Int) -> Season {
  north = Gale { center: :nordkapp, days: 3 }
  played(season_with([north, north, Gale { center: :rost, days }]), Plan.habitual(), weeks: 2)
}

fn days_fished(report: Report) -> List<Int> { report.hauls.map(haul => haul.days) }

fn earnings_of(season: Season) -> List<Int> { Boat.all.map(boat => season.books.earned(boat)) }

test "a season has eight weeks" {
  season = season_after(1, Plan.habitual(), weeks: 8)
  expect season.next_week() is none and season.reports.size == 8
}

test "the weeks ahead can be changed, but not one that has been played" {
  var plan = Plan.habitual(), season = season_after(1, plan, weeks: 1)
  plan.set(1, :terna, Order { ground: none, net: :seine })
  season.revise(plan)
  expect season.plan == plan

  plan.set(0, :terna, Order { ground: none, net: :seine })
  expect season.revise(plan) fails AlreadyPlayed { week: 0 }
}

test "fishing from habit uses up the redfish, and keeps the whole fleet in port" {
  season = season_after(each(1..=20), Plan.habitual(), weeks: 8)
  expect season.books.is_used_up(:redfish) and not season.is_won()
  expect season.reports[7].hauls.all(haul => haul.days == 0)
}

test "every haul is in the range that the chart gave for it" (seed: SeasonNumber, plan: Plan) {
  for report in season_after(seed, plan, weeks: 8).reports {
    for haul in report.hauls {
      for species in Species.all {
        (least, most) = report.chart_before.daily_range(haul.trip, species)
        expect least * haul.days <= haul.weight(species) <= most * haul.days
      }
    }
  }
}

test "a week narrows the estimates for the grounds that were fished" {
  season = season_after(1, Plan.habitual(), weeks: 1)
  for boat in Boat.all {
    expect season.chart.stock(boat.home, :redfish) != stock_bounds(:redfish)
  }

  expect season.chart.stock(:malangen, :redfish) == stock_bounds(:redfish)
}

test "a boat that's shut out teaches the fleet nothing about its ground" {
  var plan = Plan.habitual()
  plan.set(7, :terna, Order { ground: :malangen, net: :trawl })
  season = season_after(each(1..=10), plan, weeks: 8)
  expect season.reports[7].haul_of(:terna)?.days == 0 and not season.has_fished(:malangen)
  for species in Species.all {
    expect season.chart.stock(:malangen, species) == stock_bounds(species)
  }
}

test "a crew that has lost money lacks more than a living" {
  var plan = Plan.habitual()
  plan.weeks[0] = [Order { ground: none, net: :trawl }; 5]
  plan.set(0, :terna, Order { ground: :nordkapp, net: :gillnet })
  season = season_after(6, plan, weeks: 1)
  expect season.books.earned(:terna) == -9984 and season.books.left(:redfish) == 6898
  expect season.needed_worth() == 546  // Without the loss, it would be 544.
}

test "a gale holds the boats on three grounds, and a big boat for half as long" {
  season = played(five_day_gale(), Plan.habitual(), weeks: 1)
  expect days_fished(season.reports[0]) == [1, 1, 6, 4, 6]
  expect earnings_of(season) == [10_462, 29_422, 92_340, 290_312, 247_152]
  expect season.books.left(:redfish) == 4922 and season.needed_worth() == 626
}

test "a boat that's held all week earns and learns nothing, and still crowds its ground" {
  (ground, earned) = each((some(Ground.rost), 105_582), (none, 127_338))
  var plan = Plan.habitual()
  plan.set(0, :skarven, Order { ground: :rost, net: :trawl })
  plan.set(0, :lunde, Order { ground, net: :gillnet })
  season = played(six_day_gale(), plan, weeks: 1)
  expect season.books.earned(:terna) == 0 and season.books.earned(:lunde) == 0
  expect season.reports[0].haul_of(:skarven)?.days == 3 and season.books.earned(:skarven) == earned
  expect season.chart.stock(:rost, :redfish) != stock_bounds(:redfish)
  expect not season.has_fished(:vestfjord)
  for species in Species.all {
    expect season.chart.stock(:vestfjord, species) == stock_bounds(species)
  }
}

test "a boat that a gale has held fishes until its ground closes" {
  var season = season_in_third_gale(days: 3)
  for report in season.reports { expect days_fished(report) == [6, 6, 3, 6, 5] }
  expect season.books.left(:redfish) == 1130
  season.play_to_end()
  expect days_fished(season.reports[2]) == [1, 1, 4, 4, 4]
  expect earnings_of(season) == [196_946, 499_128, 188_118, 1_049_832, 609_950]
}

test "a gale can outlast the redfish, and the weeks that then pass have none" {
  var season = season_in_third_gale(days: each(5, 6))
  _ = season.play_week()
  expect days_fished(season.reports[2])[..2] == [0, 0] and season.announced_gale() is none
  season.play_to_end()
  expect season.books.score() == 178_488
  expect season.reports[3..].all(report => report.gale is none)
}

test "a season with gales has the sea of the calm one, which has no gale" (number: SeasonNumber) {
  expect Season.new(number, has_gales: true).sea == Season.new(number).sea
  expect Season.new(number).announced_gale() is none
}

test "each week's gale is the one announced, whether the fleet fishes or stays in port" (
  number: SeasonNumber,
  plan: Plan,
) {
  var fishing = season_after(number, plan, weeks: 0, has_gales: true)
  var idle = season_after(number, all_in_port(), weeks: 0, has_gales: true)
  while not fishing.is_over() and not fishing.books.is_every_ground_closed() {
    announced = fishing.announced_gale()
    expect announced is not none and idle.announced_gale() == announced
    week = fishing.play_week()
    _ = idle.play_week()
    expect fishing.reports[week].gale == announced
  }
}

test "another go is a new season of that number, with just the plan carried over" (
  number: SeasonNumber,
  has_gales: Bool,
  plan: Plan,
) {
  expect season_after(number, plan, weeks: 8, has_gales).again()
    == season_after(number, plan, weeks: 0, has_gales)
}

test "another go ends as the first did, even if that was planned a week at a time" (
  number: SeasonNumber,
  has_gales: Bool,
  plan: Plan,
) {
  var first = Season.new(number, has_gales), so_far = Plan.habitual()
  for week, orders in plan.weeks {
    so_far.weeks[week] = orders
    first.revise(so_far)
    _ = first.play_week()
  }

  var second = first.again()
  second.play_to_end()
  expect second == first
}
