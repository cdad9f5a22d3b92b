import ./fishery { Net }
import ./plans { Order }
import ./seasons { Season, SeasonNumber }

fn all_at_home_with(net: Net) -> Plan {
  var plan = Plan.habitual()
  for week in 0..week_count {
    for boat in Boat.all { plan.set(week, boat, Order { ground: boat.home, net }) }
  }

  plan
}

fn width(range: Range) -> Int { range.high - range.low }

test "a range leaves out the four lowest and the four highest outcomes" {
  expect likely_range(List.filled_by(100, i => 100 - i)) == Range { low: 5, middle: 51, high: 96 }
}

test "every season starts with the same projection, whatever its sea" (seed: SeasonNumber) {
  expect Season.new(seed).outlook() == Season.new(1).outlook()
}

test "the projection warns that habit will close the grounds" {
  outlook = Season.new(1).outlook()
  expect outlook.odds_of(books => books.is_used_up(:redfish)) >= 95
  expect outlook.odds_of_closure(0, :terna) == 0 and outlook.odds_of_closure(7, :terna) >= 95
  expect outlook.redfish_left(0).middle > outlook.redfish_left(1).middle > 0
}

test "a boat that stays in port is projected to earn nothing, and risks no closure" {
  var plan = Plan.habitual()
  for week in 0..week_count { plan.set(week, :lunde, Order { ground: none, net: :seine }) }
  outlook = project(plan, 0, Books.new(), Chart.new())
  expect outlook.range_of(books => books.earned(:lunde)) == Range { low: 0, middle: 0, high: 0 }
  expect outlook.odds_of_closure(7, :lunde) == 0
}

test "what the hauls teach narrows the projection of the weeks ahead" {
  var season = Season.new(each(1..=10))
  plan = all_at_home_with(:seine)
  season.revise(plan)
  _ = season.play_week()
  unlearned = project(plan, 1, season.books, Chart.new()).range_of(books => books.caught(:redfish))
  expect width(season.outlook().range_of(books => books.caught(:redfish))) < width(unlearned)
}

test "when the season is over, the projection is the result" (seed: SeasonNumber, plan: Plan) {
  var season = Season.new(seed)
  season.revise(plan)
  season.play_to_end()
  score = season.books.score()
  expect season.outlook().range_of(books => books.score())
    == Range { low: score, middle: score, high: score }
}

test "about nine seasons in ten end inside the projected range" {
  weeks_played = each(0, 1, 4)
  net = each(Net.seine, Net.gillnet)
  var hits = 0
  for seed in 1..=200 {
    var season = Season.new(seed)
    season.revise(all_at_home_with(net))
    for _ in 0..weeks_played { _ = season.play_week() }
    range = season.outlook().range_of(books => books.score())
    season.play_to_end()
    if range.low <= season.books.score() <= range.high { hits += 1 }
  }

  expect 160 <= hits <= 196
}
