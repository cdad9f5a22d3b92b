import ./driver { Game, Screen, chase_haddock, left, play, sail }
import ./seasons { five_day_gale, season_in_third_gale, six_day_gale }

// Returns each boat's Days in a report, with ! if it's red.
fn days_column(report: Screen) -> List<Text> {
  [2, 4, 6, 8, 10].map(row => {
    days = report.runs()[row].last_where(run => not run.text.is_blank()) else panic("it's blank")
    days.text.trim() + if days.style.color == :red { "!" } else { "" }
  })
}

test "the report sets each haul beside its forecast" {
  report = Game.new(1).press(sail)
  expect report.line("Terna") == "Terna Vestfjorden g 3.9 0.4 - 258 84k 6"
  expect report.line("6-day") == "6-day forecast 2.2…7.9 0.1…0.5 - 18…438 30…200k"
  expect Game.new(1).press("p{sail}").line("Terna") == "Terna stayed in port"
}

test "the report shows what the haul ruled out" {
  report = Game.new(1).press(sail)
  expect report.line("Egga").contains("░")
  expect not report.line("Malangen").contains("░")
}

test "the report announces a closure in the week that it happens" {
  expect Game.new(1).press(play + sail).line("No ")
    == "No redfish allowance is left. Every ground is closed."

  news = "No haddock allowance is left. 5 of the grounds are closed."
  var game = Game.new(1)
  expect game.press(chase_haddock + play.repeat(6) + sail).line("No ") == news
  week_8 = game.press("\r{sail}")
  expect not week_8.contains(news)
  expect week_8.line("Terna").ends_with("was closed, so the boat lay in port")
}

test "two allowances can run out in one week" {
  report = Game.new(76).press("sfj".repeat(5) + play.repeat(7) + sail)
  expect report.line("No ") == "No haddock or redfish allowance is left. Every ground is closed."
}

test "selecting a played week shows its hauls again" {
  expect Game.new(1).press("{play}{left}").line("Terna Vestfjorden")
    == Game.new(1).press(sail).line("Terna")
}

test "the report names its gale, and has the forecasts for the days that it left" {
  report = Game.in_season(five_day_gale()).press(sail)
  expect report.line("The haul").ends_with("─ Gale: Røstbanken to Egga, 5 days")
  expect report.line("4-day forecast").ends_with(" 76…442k")
  expect days_column(report) == ["1", "1", "6", "4", "6"]
  expect Game.in_season(five_day_gale()).press("{play}h").line("The haul")
    == report.line("The haul")
}

test "Days is red where a closure cost a day" {
  expect days_column(Game.in_season(season_in_third_gale(days: 3)).press(sail))
    == ["1!", "1!", "4!", "4!", "4!"]
}

test "a boat held all week was stormbound, and one that was let go too late was closed" {
  (season, keys, word) = each(
    (six_day_gale(), "jjj1", "stormbound"),
    (season_in_third_gale(days: 6), "", "stormbound"),
    (season_in_third_gale(days: 5), "", "closed"),
  )

  report = Game.in_season(season).press(keys + sail)
  expect report.line("Terna") == "Terna Vestfjorden g was {word}, so the boat lay in port"
  expect report.line("Lunde") == "Lunde Røstbanken g was {word}, so the boat lay in port"
}
