import ./app { without_scores }
import ./driver {
  Game, Screen, chase_haddock, down, escape, left, play, right, sail, seine_everywhere, up,
}
import ./plans { Plan }
import ./seasons { five_day_gale, season_in_third_gale, six_day_gale, season_with }

test "a digit chooses the ground and a letter the net, for the selected cell alone" {
  table = Game.new(1).press("{down}{right}4s")
  expect table.orders("Lunde").starts_with("Lunde Røs g Mal s Røs g")
  expect table.orders("Terna").starts_with("Terna Ves g Ves g Ves g")
  expect table.selected_cell() == "Mal s"
}

test "a boat that stayed in port goes out again with the same net" {
  expect Game.new(1).press("tp").orders("Terna").starts_with("Terna port Ves g")
  expect Game.new(1).press("tp6").orders("Terna").starts_with("Terna Nor t Ves g")
}

test "f copies an order to the later weeks" {
  table = Game.new(1).press("ll5sf")
  expect table.orders("Terna").starts_with("Terna Ves g Ves g" + " Fug s".repeat(6))
}

test "the selection stops at the edges of the table" {
  expect Game.new(1).press("{up}{left}kh1").orders("Terna").starts_with("Terna Røs g Ves g")
  far_corner = Game.new(1).press("jl".repeat(20) + "1")
  expect far_corner.orders("Havørn").starts_with("Havørn" + " Nor t".repeat(7) + " Røs t")
}

test "a screen of any size is drawn, or asks for more room" (width: u8, height: u8) {
  text = Game.new(1).resize(width, height).text()
  expect text.contains("Havørn") == (width >= 80 and height >= 24)
  if 30 <= width < 80 and height > 0 { expect text.contains("Enlarge to 80 by 24") }
}

test "Enter and y play a week, and move on to the next" {
  expect Game.new(1).press(play).line("Week").starts_with("Week 1 [2] 3")
  expect Game.new(1).press("{play}4").orders("Terna").starts_with("Terna Ves g Mal g Ves g")
}

test "holding Enter plays no week, and nor does y on the table" {
  var game = Game.new(7)
  expect game.press("?" + "\r".repeat(1 + 20)).contains("Sail week 1?")

  table = game.press("n").text()
  expect table.contains("[1]") and not table.contains("Sail week")
  for line in table.lines()[3..8] { expect line.contains(" 0k ") }
  expect game.press("y").text() == table
}

test "the question names the week in brackets, and leaves the plan, the selection and undo alone" {
  var game = Game.new(7)
  table = game.press("ll4")
  expect game.press("\r").contains("Sail week 1?")
  expect game.press("p{escape}").runs() == table.runs()
  expect game.state.week == 2 and table.selected_cell() == "Mal g"
  expect game.press("u").selected_cell() == "Ves g"

  report = game.press(sail).rows()
  expect report[0].starts_with("The haul of week 1")
  expect report[2].starts_with("Terna") and report[2].contains(" 62k ")
  expect game.press("\r\r").contains("Sail week 2?")
  expect game.state.season.reports.size == 1
}

test "a week that has been played can't be changed" {
  var game = Game.new(1)
  table = game.press("{play}{left}" + each("4", "s", "p"))
  expect table.orders("Terna").starts_with("Terna Ves g Ves g")
  expect table.contains("That week has been played")
  expect not game.press(right).contains("That week has been played")
}

test "f on a played week is refused, and so is the order that it already has, but u still works" {
  var game = Game.new(7)
  _ = game.press("{play}{play}4f")
  table = game.press(each("hhf", "hf", "h2", "hg"))
  expect table.orders("Terna") == "Terna Ves g Ves g" + " Mal g".repeat(6)
  expect table.line("That week")
    == "That week has been played. You can only change the weeks ahead."

  expect game.press("u").orders("Terna") == "Terna Ves g Ves g Mal g" + " Ves g".repeat(5)
  expect game.press("u").orders("Terna") == "Terna" + " Ves g".repeat(8)
}

test "keys that are meant for the plan do nothing in the report" {
  expect Game.new(1).press("{sail}4p ").orders("Terna") == "Terna" + " Ves g".repeat(8)
}

test "u takes back one change at a time, and the projection with it" {
  expect Game.new(1).press("4tfuuu").text() == Game.new(1).screen().text()
  expect Game.new(1).press("4tfu").text() == Game.new(1).press("4t").text()
  expect Game.new(1).press("444u").text() == Game.new(1).screen().text()
}

test "u doesn't reach back past a week that has been played" {
  table = Game.new(1).press("4{play}u")
  expect table.orders("Terna").starts_with("Terna Mal g Ves g")
  expect table.contains("There's no change of plan to undo.")
}

test "q asks first if there's a season to lose" {
  for keys in ["q", "{play}{play}q", "4qy"] { expect Game.new(1).press(keys).has_quit }
  for keys in ["4q", "{sail}q", "4qny"] { expect not Game.new(1).press(keys).has_quit }
  expect Game.new(1).press("4q\r5n").text() == Game.new(1).press("4").text()
}

test "q drops the question about sailing, and acts as it does on the table" {
  expect Game.new(1).press("\rq").has_quit
  expect not Game.new(1).press("4\rq").has_quit and Game.new(1).press("4\rqy").has_quit
  expect Game.new(1).press("4\rq").text() == Game.new(1).press("4q").text()
  expect Game.new(1).press("4\rqny").text() == Game.new(1).press("4").text()
}

test "no keys change a played week, or leave the projection stale" (
  number: SeasonNumber,
  choices: List<u8>,
) {
  set_time_limit(120s)
  var game = Game.new(number)
  _ = game.screen()
  for choice in choices {
    before = game.state.season
    if game.press_active_key(choice).has_quit { return }

    season = game.state.season
    expect game.state.outlook == season.outlook()
    if before.is_over() and season.reports.is_empty() { continue }  // A new season began.
    played = before.reports.size
    expect season.reports[..played] == before.reports
    expect season.plan.weeks[..played] == before.plan.weeks[..played]
  }
}

test "keys don't play a game that the terminal is too small to show" {
  var game = Game.new(1)
  _ = game.resize(79, 24)
  _ = game.press("4{sail}")
  expect game.resize(80, 24).text() == Game.new(1).screen().text()
}

test "while the terminal is too small to show the question, y doesn't sail, and q still quits" {
  var game = Game.new(1)
  question = game.press("\r").text()
  (width, height) = each((79, 24), (80, 23))
  _ = game.resize(width, height)
  expect not game.press("yn").contains("Sail")
  expect game.resize(80, 24).text() == question

  _ = game.resize(79, 24)
  expect game.press("q").has_quit
}

test "the mark and the question follow the plan" {
  expect Game.in_season(five_day_gale()).press("\r").contains("will hold Terna, Lunde and Skarven.")
  expect Game.in_season(five_day_gale()).press("4").marks(0) == " ~ ~ "
  expect Game.in_season(five_day_gale()).press("4ll\r").contains("will hold Lunde and Skarven.")
  expect Game.in_season(five_day_gale()).press("4u").marks(0) == "~~ ~ "
  expect Game.in_season(five_day_gale()).press("4jp\r").contains("will hold Skarven.")
  expect not Game.in_season(five_day_gale()).press("4jpjj5\r").contains("will hold")
}

test "the question can name the whole fleet without covering the gale's name" {
  text = Game.in_season(five_day_gale()).press("jj1jj1\r").text()
  expect text.contains("The gale will hold Terna, Lunde, Krykkja, Skarven and Havørn.")
  expect text.contains("That can't be undone.") and text.contains("y sail")
  expect text.contains("[1] Gale: Røstbanken to Egga, 5 days")
}

test "n on the result starts another season of the same kind" {
  has_gales = each(false, true)
  result = Game.new(7, has_gales).press(play.repeat(4)).text()
  expect result.starts_with("Season 7 with gales is over") == has_gales

  table = Game.new(7, has_gales).press(play.repeat(4) + "n")
  expect table.line("Week").starts_with("Week [1]")
  expect table.line("THE FISH").ends_with(" with gales") == has_gales
  expect table.contains("Gale: ") == has_gales
}

test "r on the result brings back the table as it was at the start" {
  var game = Game.new(7)
  start = game.screen()
  expect game.press(play.repeat(3)).contains("score is 233,862 kr")

  table = game.press("r")
  expect table.runs() == start.runs()
  expect table.line("THE FISH").ends_with(" Season 7")
  expect table.line("Week").starts_with("Week [1]")
  expect table.line("The poorest").ends_with("for 119…600k. Odds that all make 750k: 2%")
  expect game.press("q").has_quit
}

// In season 7, this gives Skarven and Havørn seines once week 1 is played, and ends in week 5.
const seines_from_week_2 = "{play}jjjsfjsf" + play.repeat(4)

test "r keeps the orders that were given along the way, and nothing else" {
  var game = Game.new(7)
  expect game.press(seines_from_week_2).contains("score is 568,800 kr")

  table = game.press("r")
  expect table.orders("Skarven") == "Skarven Egg t" + " Egg s".repeat(7)
  expect table.orders("Havørn") == "Havørn Nor t" + " Nor s".repeat(7)
  for line in table.rows()[3..8] { expect line.contains(" 0k ") }
  expect table.line("The poorest").ends_with("for 300…919k. Odds that all make 750k: 18%")
  for line in table.rows()[16..22] { expect line.trim().ends_with("?") }
  expect table.line("Worth is").ends_with("The fleet must average 536.")
  expect table.runs() == Game.new(7).press("ljjjsfjsfhkkkk").runs()

  expect game.press("u").contains("There's no change of plan to undo.")
  expect game.press("q").contains("Give up this season?")
}

test "with the plan unchanged, a second go earns what the first did" {
  var game = Game.new(7)
  result = game.press(seines_from_week_2)
  table = game.press("r")
  expect game.press(play.repeat(5)).runs() == result.runs()
  expect Boat.all.map(boat => game.state.season.books.earned(boat))
    == [568_800, 1_180_572, 672_552, 887_868, 863_352]

  expect game.press("r").runs() == table.runs()
}

test "a second go can be planned afresh, and n after it has the skippers' first plan" {
  var game = Game.new(7)
  table = game.press("{seines_from_week_2}r4f")
  expect table.orders("Terna") == "Terna" + " Mal g".repeat(8)
  expect table.line("The poorest").ends_with("for 273…842k. Odds that all make 750k: 10%")

  // On the result, these keys do nothing.
  result = game.press(play.repeat(8))
  expect result.line("Your score") == "Your score is 615,036 kr, which is what Krykkja earned."

  _ = game.press("n")
  expect without_scores(game.state) == App.new(game.state.season.number)
  expect game.state.season.plan == Plan.habitual()
  expect game.state.scores.map(score => score.kroner) == [568_800, 615_036]
}

test "r on the table starts a season with gales again, and does nothing on its last report" {
  var game = Game.new(7, has_gales: true)
  report = game.press(play.repeat(2) + sail)
  expect report.text().starts_with("The haul of week 3")
  expect report.contains("Every ground is closed.")
  expect report.line("Krykkja").contains("was stormbound")
  expect game.press("r").runs() == report.runs()
  expect game.press("\r").contains("Your score is 81,642 kr")

  _ = game.press(escape)
  _ = game.press("jjjjlll")
  expect game.state.boat is :havorn and game.state.week == 5

  table = game.press("r")
  expect table.line("THE FISH").ends_with(" Season 7 with gales")
  expect table.line("Terna in week 1,").ends_with("[1] Gale: Malangen to Nordkapp, 5 days")
  expect table.line("The poorest").contains("heading for 41…461k.")
  expect game.press("jjll").selected_cell() == "Fug s"
}

test "a boat in port keeps its net for another go, in a week that it never reached" {
  havorn_in_week_8 = "jjjjlllllll"
  keys = "{havorn_in_week_8}sp" + play.repeat(3) + "r{havorn_in_week_8}"
  expect Game.new(7).press(keys).selected_cell() == "port"
  expect Game.new(7).press("{keys}6").selected_cell() == "Nor s"
}

test "r does nothing on the help, on a report or under a question" {
  var game = Game.new(7)
  _ = game.press(each("j4?", "j4{sail}", "j4\r", "j4q"))
  before = game.state
  _ = game.press("r")
  expect game.state == before
}

test "in the middle of a season, r on the table changes nothing but the message" {
  var game = Game.new(7)
  _ = game.press(each(play, "{play}j4h"))
  var expected = copy game.state
  expected.refuse("You can play this season again once it's over.")
  _ = game.press("r")
  expect game.state == expected
}

test "r does nothing on the help of a season that's over" {
  var game = Game.new(1)
  _ = game.press(play.repeat(2) + escape)
  expect game.press("?r").text() == Game.new(1).press("?").text()
}

test "until the season is over, r on the table says so, and leaves the selection and undo alone" {
  var game = Game.new(7)
  table = game.press("jll4fr")
  expect game.state.boat is :lunde and game.state.week == 2
  expect table.orders("Lunde") == "Lunde Røs g Røs g" + " Mal g".repeat(6)
  expect table.line("You can") == "You can play this season again once it's over."

  expect game.press("u").orders("Lunde") == "Lunde Røs g Røs g Mal g" + " Røs g".repeat(5)
  expect game.press("u").orders("Lunde") == "Lunde" + " Røs g".repeat(8)

  later = game.press("{play}r")
  expect later.line("You can") == table.line("You can")
  expect later.line("Week").starts_with("Week 1 [2]")
}
