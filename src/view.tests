// The view as a whole: terminals of every size, and what no key may do.
import ./driver { Game, sail }
import ./seasons { SeasonNumber }

test "a screen of any size is drawn, or asks for more room" (width: u8, height: u8) {
  text = Game.new(1).resize(width, height).text()
  expect text.contains("Havørn") == (width >= 80 and height >= 24)
  if 30 <= width < 80 and height > 0 { expect text.contains("Enlarge to 80 by 24") }
}

test "on a large terminal, the planner is centered, with blank rows between its sections" {
  lines = Game.new(7).resize(100, 30).rows()
  expect lines[1].starts_with(" ".repeat(10) + "THE FISH") and lines[28].contains("q quit")
  for row in 1..=28 { expect lines[row].is_blank() == (row is 3 | 11 | 17 | 26) }
}

test "a terminal that's a row short of that has no blank rows between them" {
  lines = Game.new(7).resize(80, 27).rows()
  expect lines[1].starts_with("THE FISH") and lines[24].contains("q quit")
  expect lines[1..=24].all(row => not row.is_blank())
}

test "keys don't play a game that the terminal is too small to show" {
  var game = Game.new(1)
  _ = game.resize(79, 24)
  _ = game.press("4{sail}")
  expect game.resize(80, 24).text() == Game.new(1).screen().text()
}

test "while the terminal is too small to show the question, y doesn't sail, and q still quits" {
  var game = Game.new(1)
  question = game.press("\r").text()
  (width, height) = each((79, 24), (80, 23))
  _ = game.resize(width, height)
  expect not game.press("yn").contains("Sail")
  expect game.resize(80, 24).text() == question

  _ = game.resize(79, 24)
  expect game.press("q").has_quit
}

test "while the terminal is too small, q still asks before giving up, and the plan is kept" {
  var game = Game.new(7)
  _ = game.press("4")
  expect game.resize(60, 20).contains("Enlarge to 80 by 24, or press q.")
  expect game.press("5q").contains("Give up this season?")
  _ = game.press("n")
  expect game.resize(80, 24).orders("Terna").starts_with("Terna Mal g Ves g")
}

test "no keys change a played week, or leave the projection stale" (
  number: SeasonNumber,
  choices: List<u8>,
) {
  set_time_limit(120s)
  var game = Game.new(number)
  _ = game.screen()
  for choice in choices {
    before = game.state.season
    if game.press_active_key(choice).has_quit { return }

    season = game.state.season
    expect game.state.outlook == season.outlook()
    if before.is_over() and season.reports.is_empty() { continue }  // A new season began.
    played = before.reports.size
    expect season.reports[..played] == before.reports
    expect season.plan.weeks[..played] == before.plan.weeks[..played]
  }
}
