import ./app { without_scores }
import ./driver { Game, Screen, down, escape, left, play, right, sail, seine_everywhere, up }
import ./gales { Gale }
import ./plans { Plan }
import ./seasons { five_day_gale, season_in_third_gale, six_day_gale, season_with }

// In season 1, this uses up the haddock in week 7, with redfish to spare.
const chase_haddock = "5sfj4sfj5sfj3sfj6sfkkkk"

test "the plan starts with every boat on its home ground" {
  table = Game.new(1).screen()
  expect table.orders("Terna").starts_with("Terna" + " Ves g".repeat(8))
  expect table.orders("Havørn").starts_with("Havørn" + " Nor t".repeat(8))
}

test "a digit chooses the ground and a letter the net, for the selected cell alone" {
  table = Game.new(1).press("{down}{right}4s")
  expect table.orders("Lunde").starts_with("Lunde Røs g Mal s Røs g")
  expect table.orders("Terna").starts_with("Terna Ves g Ves g Ves g")
  expect table.selected_cell() == "Mal s"
}

test "a boat that stayed in port goes out again with the same net" {
  expect Game.new(1).press("tp").orders("Terna").starts_with("Terna port Ves g")
  expect Game.new(1).press("tp6").orders("Terna").starts_with("Terna Nor t Ves g")
}

test "f copies an order to the later weeks" {
  table = Game.new(1).press("ll5sf")
  expect table.orders("Terna").starts_with("Terna Ves g Ves g" + " Fug s".repeat(6))
}

test "the selection stops at the edges of the table" {
  expect Game.new(1).press("{up}{left}kh1").orders("Terna").starts_with("Terna Røs g Ves g")
  far_corner = Game.new(1).press("jl".repeat(20) + "1")
  expect far_corner.orders("Havørn").starts_with("Havørn" + " Nor t".repeat(7) + " Røs t")
}

test "a screen of any size is drawn, or asks for more room" (width: u8, height: u8) {
  text = Game.new(1).resize(width, height).text()
  expect text.contains("Havørn") == (width >= 80 and height >= 24)
  if 30 <= width < 80 and height > 0 { expect text.contains("Enlarge to 80 by 24") }
}

test "cells that a closure may cut short are marked, and the redfish is seen to run out" {
  expect Game.new(1).press(play).line("Terna").starts_with("Terna Ves g Ves g?Ves g!Ves g!")
  expect Game.new(1).screen().line("Redfish").ends_with("gone gone kg left after the week")
}

test "the projection follows the plan" {
  table = Game.new(1).press("pf")
  expect table.line("Terna") == "Terna" + " port".repeat(8) + " 0k 0k 0%"
  expect table.line("The poorest")
    == "The poorest boat is heading for 0k. Odds that all make 750k: 0%"
}

test "Enter and y play a week, and move on to the next" {
  expect Game.new(1).press(play).line("Week").starts_with("Week 1 [2] 3")
  expect Game.new(1).press("{play}4").orders("Terna").starts_with("Terna Ves g Mal g Ves g")
}

test "holding Enter plays no week, and nor does y on the table" {
  var game = Game.new(7)
  expect game.press("?" + "\r".repeat(1 + 20)).contains("Sail week 1?")

  table = game.press("n").text()
  expect table.contains("[1]") and not table.contains("Sail week")
  for line in table.lines()[3..8] { expect line.contains(" 0k ") }
  expect game.press("y").text() == table
}

test "the question names the week in brackets, and leaves the plan, the selection and undo alone" {
  var game = Game.new(7)
  table = game.press("ll4")
  expect game.press("\r").contains("Sail week 1?")
  expect game.press("p{escape}").runs() == table.runs()
  expect game.state.week == 2 and table.selected_cell() == "Mal g"
  expect game.press("u").selected_cell() == "Ves g"

  report = game.press(sail).rows()
  expect report[0].starts_with("The haul of week 1")
  expect report[2].starts_with("Terna") and report[2].contains(" 62k ")
  expect game.press("\r\r").contains("Sail week 2?")
  expect game.state.season.reports.size == 1
}

test "a week that has been played can't be changed" {
  var game = Game.new(1)
  table = game.press("{play}{left}" + each("4", "s", "p"))
  expect table.orders("Terna").starts_with("Terna Ves g Ves g")
  expect table.contains("That week has been played")
  expect not game.press(right).contains("That week has been played")
}

test "f on a played week is refused, and so is the order that it already has, but u still works" {
  var game = Game.new(7)
  _ = game.press("{play}{play}4f")
  table = game.press(each("hhf", "hf", "h2", "hg"))
  expect table.orders("Terna") == "Terna Ves g Ves g" + " Mal g".repeat(6)
  expect table.line("That week")
    == "That week has been played. You can only change the weeks ahead."

  expect game.press("u").orders("Terna") == "Terna Ves g Ves g Mal g" + " Ves g".repeat(5)
  expect game.press("u").orders("Terna") == "Terna" + " Ves g".repeat(8)
}

test "the allowances fill as the weeks are played, until the redfish is gone" {
  expect Game.new(1).screen().line("Cod").contains("0 of 170 t")
  expect Game.new(1).press(play).contains("4026 of 7000 kg")
  last_row = Game.new(1).press(play.repeat(2) + escape).rows()[13]
  expect last_row.starts_with("Redfish  " + "█".repeat(28)) and last_row.ends_with("gone")
}

test "the grounds are compared for the selected boat, week and net" {
  expect Game.new(1).press("jlt").line("Lunde in").starts_with("Lunde in week 2, with a trawl")
  table = Game.new(1).screen()
  expect table.line(">2") == ">2 Vestfjorden 70%↑ 2.2…7.9 0.1…0.5 - 18…438 30…200k 598?"
  expect table.line("1 Røst").starts_with("1 Røstbanken +1 106%↑")
}

test "a ground loses its question mark when it has been fished" {
  table = Game.new(1).press(play)
  expect not table.line(">2").ends_with("?")
  expect table.line("4 Malangen").ends_with("?")
}

// Returns the Worth of each ground, with * if it's green.
fn worths_in(table: Screen) -> List<Text> {
  table.runs()[16..22].map(row => {
    worth = row.last_where(run => run.text.to_int() is not none) else panic("the ground is closed")
    worth.text + if worth.style.color == :green { "*" } else { "" }
  })
}

test "the target for Worth rises after a wasteful week" {
  expect Game.new(7).screen().advice().ends_with("The fleet must average 536.")

  // The crews lack 2,735,736 kr, and 3,862 kg of redfish is left.
  table = Game.new(7).press(play)
  expect table.advice().ends_with("The fleet must average 709.")
  expect worths_in(table)[Int(Ground.rost)] == "678"
}

test "one crew's surplus doesn't lower the target" {
  // Skarven has 830,472 kr. The others lack 1,621,272 kr, and 886 kg is left.
  expect Game.new(7).press("{play}{play}p").advice().ends_with("The fleet must average 1830.")
}

test "the target falls after thrifty weeks" {
  // The crews lack 1,538,568 kr, and 4,126 kg is left.
  table = Game.new(7).press(seine_everywhere + play.repeat(4))
  expect table.advice().ends_with("The fleet must average 373.")
  worths = worths_in(table)
  expect worths[Int(Ground.malangen)] == "474*" and worths[Int(Ground.egga)] == "219"
}

test "a Worth that equals the target is green, and one that's a krone short isn't" {
  met = Game.new(1632).press(play)
  expect met.advice().ends_with("average 655.") and worths_in(met)[Int(Ground.malangen)] == "655*"

  short = Game.new(157).press(play)
  expect short.advice().ends_with("average 656.")
    and worths_in(short)[Int(Ground.malangen)] == "655"
}

test "a trip that loses money has a Worth below 0, which is rounded down" {
  // At the middle of the estimates, this loses 4 kr a day, for 17 kg of redfish.
  table = Game.new(974).press("2j2jj2sj2k")
  expect table.line("Skarven in").starts_with("Skarven in week 1, with a seine")
  expect table.line(">2 Vestfjorden").ends_with(" -1?")

  late = Game.new(7).press("jjjjllllllls")
  expect late.line("1 Røstbanken").ends_with(" -150?")
  expect late.line("3 Egga").ends_with(" -7?")
  expect late.line(">6 Nordkapp").ends_with(" 1305?")
}

test "once every crew has its living, the target is 0" {
  keys = seine_everywhere + play.repeat(7)
  worths = worths_in(Game.new(2152).press(keys))
  expect worths.all(worth => worth.ends_with("*")) and worths[Int(Ground.malangen)] == "321*"
  expect Game.new(2152).press("{keys}p").advice()
    == "Worth is kroner earned per kg of redfish. Every crew has its living."
}

test "the target is shown beside the warning about a closure" {
  expect Game.new(7).press("ll").advice().ends_with(": 46%. The fleet must average 536.")

  var game = Game.new(7)
  expect game.press(play.repeat(2)).advice().contains(": 100%.")
  for _ in Boat.all {
    for keys in ["", "l", "l", "l", "l", "l"] {
      expect game.press(keys).advice().ends_with("must average 1830.")
    }

    _ = game.press("jhhhhh")
  }
}

test "the target for the last kilogram of redfish fits, with the warning and a gale" {
  table = Game.new(5024, has_gales: true).press(play.repeat(3))
  expect table.advice().ends_with(": 100%. The fleet must average 1265706.")
  expect table.line("Terna in").starts_with("Terna in week 4, with a gillnet")
  expect table.line("Terna in").ends_with("[4] Gale: Fugløybanken to Nordkapp, 6 days")
}

test "that every crew has its living is shown beside the warning too" {
  table = Game.new(5).press("jjjsfjsfkkkk" + play.repeat(7))
  expect table.line("Terna in").starts_with("Terna in week 8")
  expect table.advice().ends_with(": 100%. Every crew has its living.")
}

test "the help says what a green Worth means" {
  expect Game.new(1).press("?").contains("A green Worth meets the target")
}

test "a closed ground says which species closed it" {
  table = Game.new(1).press(chase_haddock + play.repeat(7))
  expect table.line("4 Malangen") == "4 Malangen Closed: no haddock allowance is left"
  expect not table.line("1 Røstbanken").contains("Closed")
}

test "the report sets each haul beside its forecast" {
  report = Game.new(1).press(sail)
  expect report.line("Terna") == "Terna Vestfjorden g 3.9 0.4 - 258 84k 6"
  expect report.line("6-day") == "6-day forecast 2.2…7.9 0.1…0.5 - 18…438 30…200k"
  expect Game.new(1).press("p{sail}").line("Terna") == "Terna stayed in port"
}

test "the report shows what the haul ruled out" {
  report = Game.new(1).press(sail)
  expect report.line("Egga").contains("░")
  expect not report.line("Malangen").contains("░")
}

test "the report announces a closure in the week that it happens" {
  expect Game.new(1).press(play + sail).line("No ")
    == "No redfish allowance is left. Every ground is closed."

  news = "No haddock allowance is left. 5 of the grounds are closed."
  var game = Game.new(1)
  expect game.press(chase_haddock + play.repeat(6) + sail).line("No ") == news
  week_8 = game.press("\r{sail}")
  expect not week_8.contains(news)
  expect week_8.line("Terna").ends_with("was closed, so the boat lay in port")
}

test "keys that are meant for the plan do nothing in the report" {
  expect Game.new(1).press("{sail}4p ").orders("Terna") == "Terna" + " Ves g".repeat(8)
}

test "selecting a played week shows its hauls again" {
  expect Game.new(1).press("{play}{left}").line("Terna Vestfjorden")
    == Game.new(1).press(sail).line("Terna")
}

test "when every ground is closed, the season ends without playing the empty weeks" {
  result = Game.new(1).press(play.repeat(2))
  expect result.line("4 of") == "4 of the 5 crews didn't make a living."
  expect result.line("Redfish") == "Redfish Nothing. It ran out in week 2."
  expect result.line("Cod").contains("which would have sold for")
}

test "after the last week, the result names the poorest boat" {
  result = Game.new(1).press(seine_everywhere + play.repeat(8))
  expect result.line("Your score") == "Your score is 678,724 kr, which is what Krykkja earned."
}

test "from the result, the player can look at the table and come back, or start again" {
  var game = Game.new(1)
  result = game.press(play.repeat(2))
  expect game.press(escape).line("The season is over")
    == "The season is over. Enter shows the result, and r plays it again."
  expect game.press("\r").text() == result.text()
  expect game.press("n").line("Week").starts_with("Week [1]")
}

test "u takes back one change at a time, and the projection with it" {
  expect Game.new(1).press("4tfuuu").text() == Game.new(1).screen().text()
  expect Game.new(1).press("4tfu").text() == Game.new(1).press("4t").text()
  expect Game.new(1).press("444u").text() == Game.new(1).screen().text()
}

test "u doesn't reach back past a week that has been played" {
  table = Game.new(1).press("4{play}u")
  expect table.orders("Terna").starts_with("Terna Mal g Ves g")
  expect table.contains("There's no change of plan to undo.")
}

test "q asks first if there's a season to lose" {
  for keys in ["q", "{play}{play}q", "4qy"] { expect Game.new(1).press(keys).has_quit }
  for keys in ["4q", "{sail}q", "4qny"] { expect not Game.new(1).press(keys).has_quit }
  expect Game.new(1).press("4q\r5n").text() == Game.new(1).press("4").text()
}

test "q drops the question about sailing, and acts as it does on the table" {
  expect Game.new(1).press("\rq").has_quit
  expect not Game.new(1).press("4\rq").has_quit and Game.new(1).press("4\rqy").has_quit
  expect Game.new(1).press("4\rq").text() == Game.new(1).press("4q").text()
  expect Game.new(1).press("4\rqny").text() == Game.new(1).press("4").text()
}

test "no keys change a played week, or leave the projection stale" (
  number: SeasonNumber,
  choices: List<u8>,
) {
  set_time_limit(120s)
  var game = Game.new(number)
  _ = game.screen()
  for choice in choices {
    before = game.state.season
    if game.press_active_key(choice).has_quit { return }

    season = game.state.season
    expect game.state.outlook == season.outlook()
    if before.is_over() and season.reports.is_empty() { continue }  // A new season began.
    played = before.reports.size
    expect season.reports[..played] == before.reports
    expect season.plan.weeks[..played] == before.plan.weeks[..played]
  }
}

test "? shows the help, and Enter goes back without playing a week" {
  expect Game.new(1).press("4?").contains("Five boats share their catch allowances for 8 weeks.")
  expect Game.new(1).press("4?\r").text() == Game.new(1).press("4").text()
}

test "keys don't play a game that the terminal is too small to show" {
  var game = Game.new(1)
  _ = game.resize(79, 24)
  _ = game.press("4{sail}")
  expect game.resize(80, 24).text() == Game.new(1).screen().text()
}

test "while the terminal is too small to show the question, y doesn't sail, and q still quits" {
  var game = Game.new(1)
  question = game.press("\r").text()
  (width, height) = each((79, 24), (80, 23))
  _ = game.resize(width, height)
  expect not game.press("yn").contains("Sail")
  expect game.resize(80, 24).text() == question

  _ = game.resize(79, 24)
  expect game.press("q").has_quit
}

// Returns each boat's Days in a report, with ! if it's red.
fn days_in(report: Screen) -> List<Text> {
  [2, 4, 6, 8, 10].map(row => {
    days = report.runs()[row].last_where(run => not run.text.is_blank()) else panic("it's blank")
    days.text.trim() + if days.style.color == :red { "!" } else { "" }
  })
}

test "the report names its gale, and has the forecasts for the days that it left" {
  report = Game.in_season(five_day_gale()).press(sail)
  expect report.line("The haul").ends_with("─ Gale: Røstbanken to Egga, 5 days")
  expect report.line("4-day forecast").ends_with(" 76…442k")
  expect days_in(report) == ["1", "1", "6", "4", "6"]
  expect Game.in_season(five_day_gale()).press("{play}h").line("The haul")
    == report.line("The haul")
}

test "Days is red where a closure cost a day" {
  expect days_in(Game.in_season(season_in_third_gale(days: 3)).press(sail))
    == ["1!", "1!", "4!", "4!", "4!"]
}

test "a boat held all week was stormbound, and one that was let go too late was closed" {
  (season, keys, word) = each(
    (six_day_gale(), "jjj1", "stormbound"),
    (season_in_third_gale(days: 6), "", "stormbound"),
    (season_in_third_gale(days: 5), "", "closed"),
  )

  report = Game.in_season(season).press(keys + sail)
  expect report.line("Terna") == "Terna Vestfjorden g was {word}, so the boat lay in port"
  expect report.line("Lunde") == "Lunde Røstbanken g was {word}, so the boat lay in port"
}

// Returns the marks of one week's cells, with a space for a cell that has none.
fn marks_in(table: Screen, week: Week) -> Text {
  table.rows()[3..8].map(line => "{line.char_list()[14 + 6 * week]}").join("")
}

test "the table names the gale whichever cell is selected, and marks the orders that it will hold" {
  table = Game.in_season(five_day_gale()).press(each("", "l", "jjl", "jjjjlllllll"))
  expect table.rows()[14].ends_with("─ [1] Gale: Røstbanken to Egga, 5 days")
  expect marks_in(table, 0) == "~~ ~ " and table.text().count("~") == 3
}

test "the gale's name leaves the longest heading whole" {
  expect Game.in_season(six_day_gale()).press("jjg").line("Krykkja in")
    == "Krykkja in week 1, with a gillnet ── [1] Gale: Røstbanken to Vestfjorden, 6 days"
}

test "looking back shows that week's gale, and still names the announced one" {
  var game = Game.in_season(season_in_third_gale(days: 5))
  _ = game.resize(80, each(24, 28))
  table = game.press("hp")
  expect table.line("The haul of week 2").ends_with("─ Gale: Fugløybanken to Nordkapp, 3 days")
  expect table.line("[3]") == "[3] Gale: Røstbanken to Vestfjorden, 5 days"
  expect table.line("Havørn Nordkapp").ends_with(" 5")
  expect table.contains("That week has been played")
}

test "the mark and the question follow the plan" {
  expect Game.in_season(five_day_gale()).press("\r").contains("will hold Terna, Lunde and Skarven.")
  expect marks_in(Game.in_season(five_day_gale()).press("4"), 0) == " ~ ~ "
  expect Game.in_season(five_day_gale()).press("4ll\r").contains("will hold Lunde and Skarven.")
  expect marks_in(Game.in_season(five_day_gale()).press("4u"), 0) == "~~ ~ "
  expect Game.in_season(five_day_gale()).press("4jp\r").contains("will hold Skarven.")
  expect not Game.in_season(five_day_gale()).press("4jpjj5\r").contains("will hold")
}

test "the question can name the whole fleet without covering the gale's name" {
  text = Game.in_season(five_day_gale()).press("jj1jj1\r").text()
  expect text.contains("The gale will hold Terna, Lunde, Krykkja, Skarven and Havørn.")
  expect text.contains("That can't be undone.") and text.contains("y sail")
  expect text.contains("[1] Gale: Røstbanken to Egga, 5 days")
}

test "a closure's mark comes before the gale's, and counts only the days that the gale leaves" {
  late = Game.in_season(season_in_third_gale(days: 5)).screen()
  expect marks_in(late, 2).starts_with("!!") and late.contains("Odds that a closure")
  held = Game.in_season(season_in_third_gale(days: 6)).screen()
  expect marks_in(held, 2).starts_with("~~") and not held.contains("Odds that a closure")
}

test "once every ground is closed, no gale is named for the weeks that pass" {
  var game = Game.in_season(season_in_third_gale(days: 6))
  expect game.press(play).contains("Your score is 178,488 kr")
  expect marks_in(game.press(escape), 2) == "  !!!"
  table = game.press("l")
  expect not table.contains("Gale") and marks_in(table, 3) == "!!!!!"
  expect table.line("Terna Vestfjorden").contains("was closed")
}

test "the grounds are forecast for the days that the gale leaves, in its week alone" {
  table = Game.in_season(five_day_gale()).screen()
  expect table.line("1 Røst") == "1 Røstbanken +1 106%↑ 1 0.4…1.4 - 0.3…1.1 5…105 8…48k 615?"
  expect table.line("4 Mal") == "4 Malangen 130%* 6 2.3…8.3 0.6…2.4 2.2…7.9 24…570 52…324k 745?"
  expect Game.in_season(five_day_gale()).press("l").runs()[15..22]
    == Game.new(7).press("l").runs()[15..22]
}

test "a ground with no day left is stormbound, and stays untried" {
  table = Game.in_season(six_day_gale()).screen()
  expect table.line("1 Røst") == "1 Røstbanken +1 106%↑ 0 Stormbound all week"
  expect table.line(">2") == ">2 Vestfjorden 70%↑ 0 Stormbound all week"
  expect table.line("3 Egga").starts_with("3 Egga +1 118%↑ 6 ")

  next = Game.in_season(six_day_gale()).press("jjj1{play}l")
  expect next.line("2 Vest").ends_with("?") and not next.line("1 Røst").ends_with("?")
}

test "a closed ground is listed as closed in a gale too, and a boat that's sent there is held" {
  // The first seven gales pass the fleet by, so it uses up the haddock as in calm weather.
  gales = List.filled(7, Gale { center: :rost, days: 6 }) + [Gale { center: :nordkapp, days: 6 }]
  keys = chase_haddock + play.repeat(7)
  table = Game.in_season(season_with(gales, number: 1)).press(keys)
  expect table.line(">5") == ">5 Fugløybanken Closed: no haddock allowance is left"
  expect marks_in(table, 7) == "~!~!!"

  report = Game.in_season(season_with(gales, number: 1)).press(keys + sail)
  expect report.line("Terna").contains("was stormbound")
  expect report.line("Havørn").contains("was closed")
}

test "the longest season's name fits beside the title" {
  expect Game.new(Int.max_value(), has_gales: true).screen().line("THE FISH")
    == "THE FISH YOU DIDN'T WANT Season 9223372036854775807 with gales"
}

test "n on the result starts another season of the same kind" {
  has_gales = each(false, true)
  result = Game.new(7, has_gales).press(play.repeat(4)).text()
  expect result.starts_with("Season 7 with gales is over") == has_gales

  table = Game.new(7, has_gales).press(play.repeat(4) + "n")
  expect table.line("Week").starts_with("Week [1]")
  expect table.line("THE FISH").ends_with(" with gales") == has_gales
  expect table.contains("Gale: ") == has_gales
}

test "the help explains gales and their option, in a calm season too" {
  help = Game.new(1).press("?")
  expect help.line("--gales").contains("a gale of 3 to 6 days each week")
  expect help.line("~").contains("holds the boat in port")
}

test "r on the result brings back the table as it was at the start" {
  var game = Game.new(7)
  start = game.screen()
  expect game.press(play.repeat(3)).contains("score is 233,862 kr")

  table = game.press("r")
  expect table.runs() == start.runs()
  expect table.line("THE FISH").ends_with(" Season 7")
  expect table.line("Week").starts_with("Week [1]")
  expect table.line("The poorest").ends_with("for 119…600k. Odds that all make 750k: 2%")
  expect game.press("q").has_quit
}

// In season 7, this gives Skarven and Havørn seines once week 1 is played, and ends in week 5.
const seines_from_week_2 = "{play}jjjsfjsf" + play.repeat(4)

test "r keeps the orders that were given along the way, and nothing else" {
  var game = Game.new(7)
  expect game.press(seines_from_week_2).contains("score is 568,800 kr")

  table = game.press("r")
  expect table.orders("Skarven") == "Skarven Egg t" + " Egg s".repeat(7)
  expect table.orders("Havørn") == "Havørn Nor t" + " Nor s".repeat(7)
  for line in table.rows()[3..8] { expect line.contains(" 0k ") }
  expect table.line("The poorest").ends_with("for 300…919k. Odds that all make 750k: 18%")
  for line in table.rows()[16..22] { expect line.trim().ends_with("?") }
  expect table.line("Worth is").ends_with("The fleet must average 536.")
  expect table.runs() == Game.new(7).press("ljjjsfjsfhkkkk").runs()

  expect game.press("u").contains("There's no change of plan to undo.")
  expect game.press("q").contains("Give up this season?")
}

test "with the plan unchanged, a second go earns what the first did" {
  var game = Game.new(7)
  result = game.press(seines_from_week_2)
  table = game.press("r")
  expect game.press(play.repeat(5)).runs() == result.runs()
  expect Boat.all.map(boat => game.state.season.books.earned(boat))
    == [568_800, 1_180_572, 672_552, 887_868, 863_352]

  expect game.press("r").runs() == table.runs()
}

test "a second go can be planned afresh, and n after it has the skippers' first plan" {
  var game = Game.new(7)
  table = game.press("{seines_from_week_2}r4f")
  expect table.orders("Terna") == "Terna" + " Mal g".repeat(8)
  expect table.line("The poorest").ends_with("for 273…842k. Odds that all make 750k: 10%")

  // On the result, these keys do nothing.
  result = game.press(play.repeat(8))
  expect result.line("Your score") == "Your score is 615,036 kr, which is what Krykkja earned."

  _ = game.press("n")
  expect without_scores(game.state) == App.new(game.state.season.number)
  expect game.state.season.plan == Plan.habitual()
  expect game.state.scores.map(score => score.kroner) == [568_800, 615_036]
}

test "r on the table starts a season with gales again, and does nothing on its last report" {
  var game = Game.new(7, has_gales: true)
  report = game.press(play.repeat(2) + sail)
  expect report.text().starts_with("The haul of week 3")
  expect report.contains("Every ground is closed.")
  expect report.line("Krykkja").contains("was stormbound")
  expect game.press("r").runs() == report.runs()
  expect game.press("\r").contains("Your score is 81,642 kr")

  _ = game.press(escape)
  _ = game.press("jjjjlll")
  expect game.state.boat is :havorn and game.state.week == 5

  table = game.press("r")
  expect table.line("THE FISH").ends_with(" Season 7 with gales")
  expect table.line("Terna in week 1,").ends_with("[1] Gale: Malangen to Nordkapp, 5 days")
  expect table.line("The poorest").contains("heading for 41…461k.")
  expect game.press("jjll").selected_cell() == "Fug s"
}

test "a boat in port keeps its net for another go, in a week that it never reached" {
  havorn_in_week_8 = "jjjjlllllll"
  keys = "{havorn_in_week_8}sp" + play.repeat(3) + "r{havorn_in_week_8}"
  expect Game.new(7).press(keys).selected_cell() == "port"
  expect Game.new(7).press("{keys}6").selected_cell() == "Nor s"
}

test "r does nothing on the help, on a report or under a question" {
  var game = Game.new(7)
  _ = game.press(each("j4?", "j4{sail}", "j4\r", "j4q"))
  before = game.state
  _ = game.press("r")
  expect game.state == before
}

test "in the middle of a season, r on the table changes nothing but the message" {
  var game = Game.new(7)
  _ = game.press(each(play, "{play}j4h"))
  var expected = copy game.state
  expected.refuse("You can play this season again once it's over.")
  _ = game.press("r")
  expect game.state == expected
}

test "r does nothing on the help of a season that's over" {
  var game = Game.new(1)
  _ = game.press(play.repeat(2) + escape)
  expect game.press("?r").text() == Game.new(1).press("?").text()
}

test "until the season is over, r on the table says so, and leaves the selection and undo alone" {
  var game = Game.new(7)
  table = game.press("jll4fr")
  expect game.state.boat is :lunde and game.state.week == 2
  expect table.orders("Lunde") == "Lunde Røs g Røs g" + " Mal g".repeat(6)
  expect table.line("You can") == "You can play this season again once it's over."

  expect game.press("u").orders("Lunde") == "Lunde Røs g Røs g Mal g" + " Røs g".repeat(5)
  expect game.press("u").orders("Lunde") == "Lunde" + " Røs g".repeat(8)

  later = game.press("{play}r")
  expect later.line("You can") == table.line("You can")
  expect later.line("Week").starts_with("Week 1 [2]")
}

test "the result and the help give the key for another go" {
  expect Game.new(1).press(play.repeat(2)).line("r play")
    == "r play again n new season Esc look at the table q quit"

  expect Game.new(1).press("?").line("r ").contains("play it again from week 1 with your plan")
}
