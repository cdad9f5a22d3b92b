import ./plans { Order }
import ./seas { fit_sea }

fn played_out(seed: SeasonNumber, plan: Plan) -> Season {
  var season = Season.new(seed)
  season.revise(plan)
  season.play_to_end()
  season
}

// The same season so far under another number, whose sea is made to give the reported hauls.
pub fn twin_season(season: Season, number: SeasonNumber, reports: [Report]) -> Season {
  hauls = reports.flat_map(report => copy report.hauls)
  Season { ..season, number, sea: fit_sea(Season.new(number).sea, hauls) }
}

test "a season has eight weeks" {
  season = played_out(1, Plan.habitual())
  expect season.next_week() is none and season.reports.size == 8
}

test "the weeks ahead can be changed, but not one that has been played" {
  var season = Season.new(1), plan = Plan.habitual()
  _ = season.play_week()
  plan.set(1, :terna, Order { ground: none, net: :seine })
  season.revise(plan)
  expect season.plan == plan

  plan.set(0, :terna, Order { ground: none, net: :seine })
  expect season.revise(plan) fails AlreadyPlayed { week: 0 }
}

test "fishing from habit uses up the redfish, and keeps the whole fleet in port" {
  season = played_out(each(1..=20), Plan.habitual())
  expect season.books.is_used_up(:redfish) and not season.is_won()
  expect season.reports[7].hauls.all(haul => haul.days == 0)
}

test "every haul is in the range that the chart gave for it" (seed: SeasonNumber, plan: Plan) {
  for report in played_out(seed, plan).reports {
    for haul in report.hauls {
      for species in Species.all {
        (least, most) = report.chart_before.daily_range(haul.trip, species)
        expect least * haul.days <= haul.weight(species) <= most * haul.days
      }
    }
  }
}

test "a week narrows the estimates for the grounds that were fished" {
  var season = Season.new(1)
  _ = season.play_week()
  for boat in Boat.all {
    expect season.chart.stock(boat.home, :redfish) != stock_bounds(:redfish)
  }

  expect season.chart.stock(:malangen, :redfish) == stock_bounds(:redfish)
}

test "a boat that's shut out teaches the fleet nothing about its ground" {
  var season = Season.new(each(1..=10)), plan = Plan.habitual()
  plan.set(7, :terna, Order { ground: :malangen, net: :trawl })
  season.revise(plan)
  season.play_to_end()
  expect season.reports[7].haul_of(:terna)?.days == 0 and not season.has_fished(:malangen)
  for species in Species.all {
    expect season.chart.stock(:malangen, species) == stock_bounds(species)
  }
}

test "a crew that has lost money lacks more than a living" {
  var season = Season.new(6), plan = Plan.habitual()
  plan.weeks[0] = [Order { ground: none, net: :trawl }; 5]
  plan.set(0, :terna, Order { ground: :nordkapp, net: :gillnet })
  season.revise(plan)
  _ = season.play_week()
  expect season.books.earned(:terna) == -9984 and season.books.left(:redfish) == 6898
  expect season.needed_worth() == 546  // Without the loss, it would be 544.
}
