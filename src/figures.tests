// Reads the figures off the screens, and compares each with the one that belongs there. What has
// happened is added up afresh from the hauls, and not taken from the books.
import random
import extra/tui { Color }
import ./accounts { is_held }
import ./app { app_showing }
import ./balance { played_carefully }
import ./charts { Chart }
import ./driver { Game, Screen }
import ./fishery { Boat, Ground, Net, Species, Week }
import ./gales { Gale }
import ./hauls { Haul }
import ./look { amount, money, money_range, span, weight, weight_range }
import ./plans { Order, Plan, all_at_home_with, staying_on }
import ./seasons { Season, SeasonNumber, season_after }
import ./trips { Trip }

type WeeksPlayed = Int where 0 <= it <= 8

// Each boat's ground for the whole season. In season 1, seines there use up the haddock in week 7.
const haddock_grounds: List<Ground> = [:fugloy, :malangen, :fugloy, :egga, :nordkapp]

// A boat is in port one week in seven.
fn random_plan(seed: Int) -> Plan {
  var rng = random.new(seed), plan = Plan.habitual()
  for week in 0..8 {
    for boat in Boat.all {
      ground = Ground.all.get(rng.below(7))
      plan.set(week, boat, Order { ground, net: Net.all[rng.below(3)] })
    }
  }

  plan
}

// Between them, these have closures of some grounds and of all, crowds, losses and weeks in port.
fn sample_plans() -> List<Plan> {
  [
    Plan.habitual(),
    staying_on(haddock_grounds, :seine),
    staying_on([:vestfjord, :vestfjord, :rost, :rost, :rost], :gillnet),
    staying_on([:nordkapp; 5], :seine),
    random_plan(1),
    random_plan(2),
  ]
}

// Returns the lines that aren't blank. A taller terminal only adds blank ones.
fn lines_of(screen: Screen) -> List<Text> { screen.rows().filter(line => not line.is_blank()) }

// Returns the last number on a row, and its color.
fn last_figure(screen: Screen, row: Int) -> (Int, Color)? {
  run = try screen.runs()[row].last_where(each => each.text.bytes.any(byte => byte.is_digit()))
  word = try run.text.words().last()
  (try word.trim_suffix("%").to_int(), run.style.color)
}

// Leaves out the rules, and has one space between words. Figures that touch would be one word.
fn words_of(line: Str) -> Text { line.replace("─", " ").words().list().join(" ") }

fn between(line: Str, from: Int, to: Int) -> Text {
  var text = ""
  for at, char in line.char_list() {
    if from <= at < to { text.push_char(char) }
  }

  text
}

fn hauls_of(season: Season, weeks: Int = 8) -> List<Haul> {
  season.reports.first_items(weeks).flat_map(report => copy report.hauls)
}

fn caught_in(hauls: [Haul], species: Species) -> Int {
  hauls.sum(haul => haul.days * haul.daily_catches[Int(species)])
}

fn earned_in(hauls: [Haul], boat: Boat) -> Int {
  own = hauls.filter(haul => haul.trip.boat == boat)
  sales = Species.all.sum(species => caught_in(own, species) * species.price)
  sales - own.sum(haul => haul.days * haul.trip.daily_cost())
}

// Returns none for a week whose gale is still secret.
fn gale_of(season: Season, week: Week) -> Gale? {
  if week < season.reports.size { return season.reports[week].gale }
  if week == season.reports.size { season.announced_gale() } else { none }
}

// The days on which no gale that the player knows of holds the boat.
fn free_days(season: Season, week: Week, boat: Boat, ground: Ground) -> Int {
  gale = gale_of(season, week) else return 6
  [1, 2, 3, 4, 5, 6].count(day => not is_held(boat, ground, day, gale))
}

fn lost_a_day(season: Season, haul: Haul) -> Bool {
  haul.days < free_days(season, haul.trip.week, haul.trip.boat, haul.trip.ground)
}

fn lowest(earned_by: fn(Boat) -> Int) -> Int {
  Boat.all.map(earned_by).min() else panic("there are five boats")
}

fn name_of(season: Season) -> Text {
  "Season {season.number}" + if season.has_gales() { " with gales" } else { "" }
}

fn check_score(line: Str, season: Season) {
  if season.reports.size == 8 {
    score = lowest(boat => earned_in(hauls_of(season), boat))
    expect line == "The poorest boat earned {money(score)}."
    return
  }

  outlook = season.outlook()
  range = outlook.range_of(books => lowest(boat => books.earned(boat)))
  odds = outlook.odds_of(books => Boat.all.all(boat => books.earned(boat) >= 750_000))
  expect line
    == "The poorest boat is heading for {money_range(range.low, range.high)}. "
      + "Odds that all make 750k: {odds}%"
}

fn check_table(lines: [Text], season: Season) {
  played = season.reports.size
  outlook = season.outlook()
  numbers = List.filled_by(8, week => if week == played { "[{week + 1}]" } else { "{week + 1}" })
  expect words_of(lines[0]) == "Week {numbers.join(" ")} Earned Projected Odds"

  for boat in Boat.all {
    line = lines[1 + Int(boat)]
    expect line.starts_with(boat.title)
    for week in 0..8 {
      was_cut_short = hauls_of(season)
        .any(haul => haul.trip.week == week and haul.trip.boat == boat and lost_a_day(season, haul))
      risk = if week < played { 0 } else { outlook.odds_of_closure(week, boat) }
      order = season.plan.weeks[week][Int(boat)]
      will_be_held = week == played
        and order.ground is some(ground)
        and free_days(season, week, boat, ground) < 6
      no_risk = if will_be_held { "~" } else { " " }
      mark = if was_cut_short or risk >= 50 { "!" } else if risk >= 10 { "?" } else { no_risk }
      cell = order.ground.map(ground => "{ground.short_title} {order.net.key}") else "port "
      expect between(line, 9 + 6 * week, 15 + 6 * week) == cell + mark
    }

    earned = earned_in(hauls_of(season), boat)
    range = outlook.range_of(books => books.earned(boat))
    odds = outlook.odds_of(books => books.earned(boat) >= 750_000)
    expect words_of(between(line, 57, 80))
      == "{money(earned)} {money_range(range.low, range.high)} {odds}%"
  }

  redfish = List.filled_by(8, week => {
    left = if week < played {
      7000 - caught_in(hauls_of(season, weeks: week + 1), :redfish)
    } else {
      outlook.redfish_left(week).middle
    }

    if left > 0 { "{left}" } else { "gone" }
  })

  expect words_of(lines[6]) == "Redfish {redfish.join(" ")} kg left after the week"
}

fn check_allowances(lines: [Text], season: Season) {
  outlook = season.outlook()
  expect words_of(lines[0]) == "Allowances Caught Projected Runs out"
  for species in Species.all {
    caught = caught_in(hauls_of(season), species)
    range = outlook.range_of(books => books.caught(species))
    risk = outlook.odds_of(books => books.caught(species) >= species.allowance)

    var bar = ""
    for cell in 1..=28 {
      // A cell is filled once the weight has reached its right edge.
      edge = (species.allowance * cell).ceil_div(28)
      filled = [caught, range.low, range.high].count(kilograms => kilograms >= edge)
      bar.add(["·", "░", "▒", "█"][filled])
    }

    used = "{amount(species, caught)} of {weight(species, species.allowance)}"
    projected = weight_range(species, range.low, range.high)
    runs_out = if is_gone(hauls_of(season), species) { "gone" } else { "{risk}%" }
    expect words_of(lines[1 + Int(species)])
      == "{species.title} {bar} {used} {projected} {runs_out}"
  }
}

const catch_headings = "Cod t Haddock t Saithe t Redfish kg Earnings"

fn is_gone(hauls: [Haul], species: Species) -> Bool {
  caught_in(hauls, species) >= species.allowance
}

// Returns the first species on the ground whose allowance these hauls have used up.
fn closer_of(ground: Ground, hauls: [Haul]) -> Species? {
  Species.all.first_where(species => ground.reputation(species) > 0 and is_gone(hauls, species))
}

fn forecast_of(trip: Trip, chart: Chart) -> Text {
  var text = ""
  for species in Species.all {
    (least, most) = chart.weight_range(trip, species)
    range = span(amount(species, least), amount(species, most))
    text.add(if trip.ground.reputation(species) > 0 { "{range} " } else { "- " })
  }

  (low, high) = chart.earnings_range(trip)
  text + money_range(low, high)
}

// The least Worth at which the redfish that's left would bring every crew up to a living. Returns
// none if no Worth would.
fn target_after(hauls: [Haul]) -> Int? {
  poor = Boat.all.filter(boat => earned_in(hauls, boat) < 750_000)
  if poor.is_empty() { return 0 }
  if is_gone(hauls, :redfish) { return none }

  lacking = poor.sum(boat => 750_000 - earned_in(hauls, boat))
  left = 7000 - caught_in(hauls, :redfish)
  var target = 0
  while target * left < lacking { target += 1 }
  target
}

fn announcement(season: Season) -> Text {
  season.announced_gale().map(gale => "[{season.reports.size + 1}] {gale.title()}") else ""
}

fn check_grounds(lines: [Text], season: Season, week: Week, boat: Boat) {
  orders = season.plan.weeks[week]
  own = orders[Int(boat)]
  hauls = hauls_of(season)
  has_gale = gale_of(season, week) is not none
  expect words_of(lines[0])
    == "{boat.title} in week {week + 1}, with a {own.net.title} {announcement(season)}".trim_end()
  expect words_of(lines[1])
    == "Ground Run {if has_gale { "Days " } else { "" }}{catch_headings} Worth"
  for at, ground in Ground.all {
    line = words_of(lines[2 + at])
    title = (if own.ground == ground { ">" } else { "" }) + "{at + 1} {ground.title}"
    if closer_of(ground, hauls) is some(species) {
      expect line == "{title} Closed: no {species.name} allowance is left"
      continue
    }

    neighbors = Boat.all.count(other => other != boat and orders[Int(other)].ground == ground)
    trip = Trip { week, boat, ground, net: own.net, neighbors }
    crowd = if neighbors > 0 { " +{neighbors}" } else { "" }
    weeks_to_peak = ground.best_week - week
    run = "{max(130 - 12 * weeks_to_peak.abs(), 70)}%" + ["↓", "*", "↑"][weeks_to_peak.sign() + 1]
    is_tried = hauls.any(haul => haul.trip.ground == ground and haul.days > 0)
    worth = "{season.chart.worth(trip)}" + if is_tried { "" } else { "?" }
    days = free_days(season, week, boat, ground)
    forecast = forecast_of(Trip { ..trip, days_held: 6 - days }, season.chart)
    figures = if days == 0 { "Stormbound all week" } else { "{forecast} {worth}" }
    expect line == "{title}{crowd} {run} {if has_gale { "{days} " } else { "" }}{figures}"
  }

  risk = season.outlook().odds_of_closure(week, boat)
  target = match target_after(hauls) {
    none => ""
    some(0) => " Every crew has its living."
    some(worth) => " The fleet must average {worth}."
  }

  advice = if risk >= 10 {
    "Odds that a closure cuts this trip short: {risk}%."
  } else {
    "Worth is kroner earned per kg of redfish."
  }

  expect lines[8] == advice + target
}

// `is_after_sailing` is for the page that follows the week, where each haul has its forecast.
fn haul_lines(season: Season, week: Week, is_after_sailing: Bool) -> List<Text> {
  gale = gale_of(season, week).map(each => " {each.title()}") else ""
  var lines: List<Text> = ["The haul of week {week + 1}{gale}", "{catch_headings} Days"]
  for boat in Boat.all {
    haul = season.reports[week].hauls.first_where(each => each.trip.boat == boat) else {
      lines.push("{boat.title} stayed in port")
      continue
    }

    title = "{boat.title} {haul.trip.ground.title} {haul.trip.net.key}"
    days = free_days(season, week, boat, haul.trip.ground)
    if haul.days == 0 {
      lines.push(
        "{title} was {if days == 0 { "stormbound" } else { "closed" }}, so the boat lay in port"
      )
      continue
    }

    catches = Species.all.map(species => {
      caught = caught_in([haul], species)
      if caught > 0 { amount(species, caught) } else { "-" }
    })

    lines.push("{title} {catches.join(" ")} {money(earned_in([haul], boat))} {haul.days}")
    if is_after_sailing {
      // This is the forecast that the player saw, before the haul narrowed it.
      chart = season_after(season.number, season.plan, week, season.has_gales()).chart
      trip = Trip { ..haul.trip, days_held: 6 - days }
      lines.push("{days}-day forecast {forecast_of(trip, chart)}")
    }
  }

  lines
}

fn color_of_risk(risk: Int) -> Color {
  if risk >= 50 { :red } else if risk >= 10 { :yellow } else { :green }
}

// The colors have to agree with the figures that they're on.
fn check_colors(screen: Screen, target: Int?, is_showing_grounds: Bool) {
  // These rows end with the odds of a living, for the whole fleet and then for each boat.
  for row in [1, 3, 4, 5, 6, 7] {
    if last_figure(screen, row) is some((odds, color)) { expect color == color_of_risk(100 - odds) }
  }

  for row in 10..14 {
    if screen.rows()[row].ends_with("gone") { continue }
    expect last_figure(screen, row) is some((risk, color)) and color == color_of_risk(risk)
  }

  if not is_showing_grounds { return }
  for row in 16..22 {
    line = screen.rows()[row]
    if line.contains("Closed") or line.contains("Stormbound") { continue }
    expect last_figure(screen, row) is some((worth, color))
      and color == if target is some(least) and worth >= least { :green } else { :yellow }
  }
}

fn check_planner(season: Season, week: Week, boat: Boat) {
  var game = Game.of(app_showing(season, :planner, week, boat))
  screen = game.screen()
  lines = lines_of(screen)
  expect lines_of(game.resize(80, 28)) == lines
  expect lines[0].ends_with(" {name_of(season)}")
  check_score(lines[1], season)
  check_table(lines[2..9], season)
  check_allowances(lines[9..14], season)
  target = target_after(hauls_of(season))
  check_colors(screen, target, is_showing_grounds: week >= season.reports.size)
  if week < season.reports.size {
    expect lines[14..21].map(line => words_of(line)) == haul_lines(season, week, false)
    expect screen.rows()[21].trim() == announcement(season)
  } else {
    check_grounds(lines[14..23], season, week, boat)
  }
}

test "the planner's figures are right in every week of some sample seasons" {
  (plan, has_gales) = (each(sample_plans()), each(false, true))
  for played in 0..=8 {
    season = season_after(1, plan, played, has_gales)
    for week in 0..8 { check_planner(season, week, Boat.all[(played + week) % 5]) }
  }
}

// In this season, the crews reach their livings one by one.
test "the planner's figures are right in every week of a rich season" {
  plan = all_at_home_with(:seine)
  boat = each(Boat.all)
  for played in 0..8 {
    check_planner(season_after(2152, plan, played), played, boat)
  }
}

test "the planner's figures are right for any plan" (
  number: SeasonNumber,
  plan: Plan,
  played: WeeksPlayed,
  week: Week,
  boat: Boat,
) {
  check_planner(season_after(number, plan, played), week, boat)
}

test "the planner's figures are right for any plan with gales" (
  number: SeasonNumber,
  plan: Plan,
  played: Week,
  week: Week,
  boat: Boat,
) {
  season = season_after(number, plan, played, has_gales: true)
  for selected in [played, week] { check_planner(season, selected, boat) }
}

test "until a boat has fished, the planner is the same in every sea" (
  number: SeasonNumber,
  drawn: Plan,
  played: Week,
  week: Week,
  boat: Boat,
) {
  var plan = copy drawn
  for past in 0..played { plan.weeks[past] = [Order { ground: none, net: :seine }; 5] }
  here = Game.of(app_showing(season_after(number, plan, played), :planner, week, boat)).screen()
  there = Game.of(app_showing(season_after(1, plan, played), :planner, week, boat)).screen()

  // The first line has the season's number.
  expect here.rows()[1..] == there.rows()[1..]
}

// A gauge has 14 cells, and one is lit if any stock that belongs in it is within the bounds.
fn lights(chart: Chart, ground: Ground, species: Species, cell: Int) -> Bool {
  bounds = chart.stock(ground, species)
  spread = species.stock_spread
  any stock in bounds.low..=bounds.high { (stock - 100 + spread) * 14 / (2 * spread + 1) == cell }
}

fn check_estimates(lines: [Text], before: Chart, after: Chart) {
  expect words_of(lines[1]) == "Cod Haddock Saithe Redfish"
  for at, ground in Ground.all {
    var line = ground.title + " ".repeat(15 - ground.title.char_count())
    for species in Species.all {
      for cell in 0..14 {
        lit = [before, after].count(chart => lights(chart, ground, species, cell))
        line.add(if ground.reputation(species) > 0 { ["·", "░", "█"][lit] } else { " " })
      }

      line.add("   ")
    }

    expect lines[2 + at] == line.trim_end()
  }
}

fn check_report(number: SeasonNumber, plan: Plan, week: Week, has_gales: Bool) {
  before = season_after(number, plan, week, has_gales)
  after = season_after(number, plan, week + 1, has_gales)
  screen = Game.of(app_showing(after, :haul(week))).screen()
  lines = lines_of(screen)
  expected = haul_lines(after, week, is_after_sailing: true)
  expect lines[..expected.size].map(line => words_of(line)) == expected
  check_estimates(lines[expected.size..], before.chart, after.chart)

  for haul in after.reports[week].hauls.filter(each => each.days > 0) {
    expect last_figure(screen, 2 + 2 * Int(haul.trip.boat)) is some((_, color))
      and (color == :red) == lost_a_day(after, haul)
  }

  // The news comes between the estimates and the keys.
  news = lines[expected.size + 8..lines.size - 1].join("")
  gone = Species.all.filter(
    species => is_gone(hauls_of(after), species) and not is_gone(hauls_of(before), species)
  )
  closed = Ground.all.count(ground => closer_of(ground, hauls_of(after)) is not none)
  grounds = if closed == 6 { "Every ground is" } else { "{closed} of the grounds are" }
  names = gone.map(species => species.name).join(" or ")
  expect news
    == if gone.is_empty() { "" } else { "No {names} allowance is left. {grounds} closed." }
}

test "the report's figures are right in every week of some sample seasons" {
  check_report(1, each(sample_plans()), each(0..8), has_gales: each(false, true))
}

test "the report's figures are right for any plan" (number: SeasonNumber, plan: Plan, week: Week) {
  check_report(number, plan, week, has_gales: each(false, true))
}

fn check_result(season: Season) {
  screen = Game.of(app_showing(season, :result)).screen()
  lines = lines_of(screen).map(line => words_of(line.replace("│", " ")))
  hauls = hauls_of(season)
  score = lowest(boat => earned_in(hauls, boat))
  poorest = Boat.all.filter(boat => earned_in(hauls, boat) == score)[0]
  poor = Boat.all.count(boat => earned_in(hauls, boat) < 750_000)
  expect lines[0] == "{name_of(season)} is over"
  if poor == 0 {
    expect lines[1].starts_with("Every crew made a living.")
    expect lines[1].contains("would pay them all") == (score < 950_000)
    expect lines[1].contains("for years") == (score >= 1_150_000)
  } else {
    expect lines[1] == "{poor} of the 5 crews didn't make a living."
  }

  verdict = screen.runs()[2][0]
  expect verdict.style.color == if poor == 0 { :green } else { :red }

  expect lines[2] == "Your score is {score.with_commas()} kr, which is what {poorest.title} earned."
  for at, boat in Boat.all {
    earned = earned_in(hauls, boat)
    bar = "▇".repeat((earned / 30_000).clamp(0, 63))
    expect lines[5 + at] == "{boat.title} {money(earned)} {bar}".trim_end()
  }

  for at, species in Species.all {
    left = species.allowance - caught_in(hauls, species)
    leftovers = if left > 0 {
      "{weight(species, left)}, which would have sold for {money(left * species.price)}"
    } else {
      var weeks = 1
      while not is_gone(hauls_of(season, weeks), species) { weeks += 1 }
      "Nothing. It ran out in week {weeks}."
    }

    expect lines[11 + at] == "{species.title} {leftovers}"
  }
}

test "the result's figures are right for the sample seasons, and for one that's won" {
  for plan in sample_plans() { check_result(season_after(1, plan, weeks: 8)) }
  won = played_carefully(1)
  expect won.is_won()
  check_result(won)
}

test "the result's figures are right for any plan" (number: SeasonNumber, plan: Plan) {
  check_result(season_after(number, plan, weeks: 8, has_gales: each(false, true)))
}

test "the sample seasons have the cases that they're there for" {
  seasons = sample_plans().map(plan => season_after(1, plan, weeks: 8))
  hauls = seasons.flat_map(season => hauls_of(season))
  expect hauls.any(haul => haul.days == 0) and hauls.any(haul => 0 < haul.days < 6)
  expect hauls.any(haul => haul.earnings() < 0) and hauls.any(haul => haul.trip.neighbors == 4)
  expect seasons.any(season => hauls_of(season).size < 8 * 5)
  for species in [Species.cod, :haddock, :redfish] {
    expect seasons.any(season => season.books.is_used_up(species))
  }
}
