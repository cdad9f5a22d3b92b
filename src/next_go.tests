// What follows a season: another go at it with r, or a new one with n.
import ./app { App, without_scores }
import ./driver { Game, escape, play, sail }
import ./fishery { Boat }
import ./plans { Plan }

// In season 7, this gives Skarven and Havørn seines once week 1 is played, and ends in week 5.
const seines_from_week_2 = "{play}jjjsfjsf" + play.repeat(4)

test "r on the result brings back the table as it was at the start" {
  var game = Game.new(7)
  start = game.screen()
  expect game.press(play.repeat(3)).contains("score is 233,862 kr")

  table = game.press("r")
  expect table.runs() == start.runs()
  expect table.line("THE FISH").ends_with(" Season 7")
  expect table.line("Week").starts_with("Week [1]")
  expect table.line("The poorest").ends_with("for 119…600k. Odds that all make 750k: 2%")
  expect game.press("q").has_quit
}

test "r keeps the orders that were given along the way, and nothing else" {
  var game = Game.new(7)
  expect game.press(seines_from_week_2).contains("score is 568,800 kr")

  table = game.press("r")
  expect table.orders("Skarven") == "Skarven Egg t" + " Egg s".repeat(7)
  expect table.orders("Havørn") == "Havørn Nor t" + " Nor s".repeat(7)
  for line in table.rows()[3..8] { expect line.contains(" 0k ") }
  expect table.line("The poorest").ends_with("for 300…919k. Odds that all make 750k: 18%")
  for line in table.rows()[16..22] { expect line.trim().ends_with("?") }
  expect table.line("Worth is").ends_with("The fleet must average 536.")
  expect table.runs() == Game.new(7).press("ljjjsfjsfhkkkk").runs()

  expect game.press("u").contains("There's no change of plan to undo.")
  expect game.press("q").contains("Give up this season?")
}

test "a boat in port keeps its net for another go, in a week that it never reached" {
  havorn_in_week_8 = "jjjjlllllll"
  keys = "{havorn_in_week_8}sp" + play.repeat(3) + "r{havorn_in_week_8}"
  expect Game.new(7).press(keys).selected_cell() == "port"
  expect Game.new(7).press("{keys}6").selected_cell() == "Nor s"
}

test "with the plan unchanged, a second go earns what the first did" {
  var game = Game.new(7)
  result = game.press(seines_from_week_2)
  table = game.press("r")
  expect game.press(play.repeat(5)).runs() == result.runs()
  expect Boat.all.map(boat => game.state.season.books.earned(boat))
    == [568_800, 1_180_572, 672_552, 887_868, 863_352]

  expect game.press("r").runs() == table.runs()
}

test "r on the table starts a season with gales again, and does nothing on its last report" {
  var game = Game.new(7, has_gales: true)
  report = game.press(play.repeat(2) + sail)
  expect report.text().starts_with("The haul of week 3")
  expect report.contains("Every ground is closed.")
  expect report.line("Krykkja").contains("was stormbound")
  expect game.press("r").runs() == report.runs()
  expect game.press("\r").contains("Your score is 81,642 kr")

  _ = game.press(escape)
  _ = game.press("jjjjlll")
  expect game.state.boat is :havorn and game.state.week == 5

  table = game.press("r")
  expect table.line("THE FISH").ends_with(" Season 7 with gales")
  expect table.line("Terna in week 1,").ends_with("[1] Gale: Malangen to Nordkapp, 5 days")
  expect table.line("The poorest").contains("heading for 41…461k.")
  expect game.press("jjll").selected_cell() == "Fug s"
}

test "r does nothing on the help, on a report or under a question" {
  var game = Game.new(7)
  _ = game.press(each("j4?", "j4{sail}", "j4\r", "j4q"))
  before = game.state
  _ = game.press("r")
  expect game.state == before
}

test "r does nothing on the help of a season that's over" {
  var game = Game.new(1)
  _ = game.press(play.repeat(2) + escape)
  expect game.press("?r").text() == Game.new(1).press("?").text()
}

test "a second go can be planned afresh, and n after it has the skippers' first plan" {
  var game = Game.new(7)
  table = game.press("{seines_from_week_2}r4f")
  expect table.orders("Terna") == "Terna" + " Mal g".repeat(8)
  expect table.line("The poorest").ends_with("for 273…842k. Odds that all make 750k: 10%")

  // On the result, these keys do nothing.
  result = game.press(play.repeat(8))
  expect result.line("Your score") == "Your score is 615,036 kr, which is what Krykkja earned."

  _ = game.press("n")
  expect without_scores(game.state) == App.new(game.state.season.number)
  expect game.state.season.plan == Plan.habitual()
  expect game.state.scores.map(score => score.kroner) == [568_800, 615_036]
}

test "n on the result starts another season of the same kind" {
  has_gales = each(false, true)
  result = Game.new(7, has_gales).press(play.repeat(4)).text()
  expect result.starts_with("Season 7 with gales is over") == has_gales

  table = Game.new(7, has_gales).press(play.repeat(4) + "n")
  expect table.line("Week").starts_with("Week [1]")
  expect table.line("THE FISH").ends_with(" with gales") == has_gales
  expect table.contains("Gale: ") == has_gales
}

test "a new season is one drawn at random" {
  var numbers = Set<Int>()
  for _ in 0..5 {
    var game = Game.new(1)
    _ = game.press("{play}{play}n")
    _ = numbers.add(game.state.season.number)
  }

  expect numbers.size > 1
}
