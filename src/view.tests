// A Session runs the view with no terminal.
import ./app { app_showing, without_scores }
import ./gales { Gale }
import ./plans { Plan }
import ./seasons { season_in_third_gale, season_with }

const up = "\x1b[A"
const down = "\x1b[B"
const right = "\x1b[C"
const escape = "\x1b"
const left = "\x1b[D"

// This plays a week, and leaves its report open.
const sail = "\ry"

// This plays a week, and closes its report.
const play = "\ry\r"

// In season 1, this leaves the redfish for the last weeks.
const seine_everywhere = "sfjsfjsfjsfjsfkkkk"

// In season 1, this uses up the haddock in week 7, with redfish to spare.
const chase_haddock = "5sfj4sfj5sfj3sfj6sfkkkk"

fn render(edit session: ui.Session, edit state: App) -> Frame {
  session.render((edit provider) => with ui.View = edit provider { show(edit state) })
}

// Presses keys in a running game.
fn press(keys: Str, edit session: ui.Session, edit state: App) -> Frame {
  session.send_keys(keys)
  render(edit session, edit state)
}

fn frame_after(keys: Str, size: (Int, Int) = (80, 24)) -> Frame { frame_after_each([keys], size) }

// Esc has to end its group, or it would be read with the next key as Alt.
fn frame_after_each(groups: [Str], size: (Int, Int) = (80, 24)) -> Frame {
  var state = App.new(1), session = ui.Session.new(size)
  for keys in groups { session.send_keys(keys) }
  render(edit session, edit state)
}

// Returns the boat's eight cells, without their marks.
fn orders_after(keys: Str, boat: Str) -> Text { orders_of(frame_after(keys), boat) }

fn orders_of(table: Frame, boat: Str) -> Text {
  line = table.text().lines().first_where(each => each.starts_with(boat)) else ""
  var cells = ""
  for char in line.char_list()[..57] {
    if char is not '!' | '?' { cells.push_char(char) } else { cells.push(' ') }
  }

  cells.words().list().join(" ")
}

// Returns the first line of the screen that starts with `start`, with single spaces between words.
fn line_after(keys: Str, start: Str) -> Text { line_of(frame_after(keys), start) }

fn line_of(frame: Frame, start: Str) -> Text {
  lines = frame.text().lines().map(line => line.words().list().join(" "))
  lines.first_where(line => line.starts_with(start)) else "no line starts with {start}"
}

test "the plan starts with every boat on its home ground" {
  expect orders_after("", "Terna").starts_with("Terna" + " Ves g".repeat(8))
  expect orders_after("", "Havørn").starts_with("Havørn" + " Nor t".repeat(8))
}

test "a digit chooses the ground and a letter the net, for the selected cell alone" {
  keys = "{down}{right}4s"
  expect orders_after(keys, "Lunde").starts_with("Lunde Røs g Mal s Røs g")
  expect orders_after(keys, "Terna").starts_with("Terna Ves g Ves g Ves g")
  expect ui.highlighted_text(frame_after(keys)).trim() == "Mal s"
}

test "a boat that stayed in port goes out again with the same net" {
  expect orders_after("tp", "Terna").starts_with("Terna port Ves g")
  expect orders_after("tp6", "Terna").starts_with("Terna Nor t Ves g")
}

test "f copies an order to the later weeks" {
  expect orders_after("ll5sf", "Terna").starts_with("Terna Ves g Ves g" + " Fug s".repeat(6))
}

test "the selection stops at the edges of the table" {
  expect orders_after("{up}{left}kh1", "Terna").starts_with("Terna Røs g Ves g")
  far_corner = "jl".repeat(20)
  expect orders_after("{far_corner}1", "Havørn")
    .starts_with("Havørn" + " Nor t".repeat(7) + " Røs t")
}

test "a screen of any size is drawn, or asks for more room" (width: u8, height: u8) {
  text = frame_after("", (Int(width), Int(height))).text()
  expect text.contains("Havørn") == (width >= 80 and height >= 24)
  if 30 <= width < 80 and height > 0 { expect text.contains("Enlarge to 80 by 24") }
}

test "cells that a closure may cut short are marked, and the redfish is seen to run out" {
  expect line_after(play, "Terna").starts_with("Terna Ves g Ves g?Ves g!Ves g!")
  expect line_after("", "Redfish").ends_with("gone gone kg left after the week")
}

test "the projection follows the plan" {
  expect line_after("pf", "Terna") == "Terna" + " port".repeat(8) + " 0k 0k 0%"
  expect line_after("pf", "The poorest")
    == "The poorest boat is heading for 0k. Odds that all make 750k: 0%"
}

test "Enter and y play a week, and moves on to the next" {
  expect line_after(play, "Week").starts_with("Week 1 [2] 3")
  expect orders_after("{play}4", "Terna").starts_with("Terna Ves g Mal g Ves g")
}

test "holding Enter plays no week, and nor does y on the table" {
  var state = App.new(7), session = ui.Session.new((80, 24))
  state.open_help()
  expect press("\r".repeat(1 + 20), edit session, edit state).text().contains("Sail week 1?")

  table = press("n", edit session, edit state).text()
  expect table.contains("[1]") and not table.contains("Sail week")
  for line in table.lines()[3..8] { expect line.contains(" 0k ") }
  expect press("y", edit session, edit state).text() == table
}

test "the question names the week in brackets, and leaves the plan, the selection and undo alone" {
  var state = App.new(7), session = ui.Session.new((80, 24))
  table = press("ll4", edit session, edit state)
  expect press("\r", edit session, edit state).text().contains("Sail week 1?")
  expect press("p{escape}", edit session, edit state).runs() == table.runs()
  expect state.week == 2 and ui.highlighted_text(table).trim() == "Mal g"
  expect ui.highlighted_text(press("u", edit session, edit state)).trim() == "Ves g"

  report = press(sail, edit session, edit state).text().lines().map(line => copy line)
  expect report[0].starts_with("The haul of week 1")
  expect report[2].starts_with("Terna") and report[2].contains(" 62k ")
  expect press("\r\r", edit session, edit state).text().contains("Sail week 2?")
  expect state.season.reports.size == 1
}

test "a week that has been played can't be changed" {
  keys = "{play}{left}" + each("4", "s", "p")
  expect orders_after(keys, "Terna").starts_with("Terna Ves g Ves g")
  expect frame_after(keys).text().contains("That week has been played")
  expect not frame_after(keys + right).text().contains("That week has been played")
}

const played_week_notice = "That week has been played. You can only change the weeks ahead."

test "f on a played week is refused, and so is the order that it already has, but u still works" {
  var state = App.new(7), session = ui.Session.new((80, 24))
  _ = press("{play}{play}4f", edit session, edit state)
  table = press(each("hhf", "hf", "h2", "hg"), edit session, edit state)
  expect orders_of(table, "Terna") == "Terna Ves g Ves g" + " Mal g".repeat(6)
  expect line_of(table, "That week") == played_week_notice

  expect orders_of(press("u", edit session, edit state), "Terna")
    == "Terna Ves g Ves g Mal g" + " Ves g".repeat(5)
  expect orders_of(press("u", edit session, edit state), "Terna") == "Terna" + " Ves g".repeat(8)
}

test "the allowances fill as the weeks are played, until the redfish is gone" {
  expect line_after("", "Cod").contains("0 of 170 t")
  expect frame_after(play).text().contains("4026 of 7000 kg")
  last_row = frame_after(play.repeat(2) + escape).text().lines()[13]
  expect last_row.starts_with("Redfish  " + "█".repeat(28)) and last_row.ends_with("gone")
}

test "the grounds are compared for the selected boat, week and net" {
  expect line_after("jlt", "Lunde in").starts_with("Lunde in week 2, with a trawl")
  expect line_after("", ">2") == ">2 Vestfjorden 70%↑ 2.2…7.9 0.1…0.5 - 18…438 30…200k 598?"
  expect line_after("", "1 Røst").starts_with("1 Røstbanken +1 106%↑")
}

test "a ground loses its question mark when it has been fished" {
  expect not line_after(play, ">2").ends_with("?")
  expect line_after(play, "4 Malangen").ends_with("?")
}

// Returns the line about Worth, and the Worth of each ground, with * if it's green.
fn worths_after(number: SeasonNumber, keys: Str) -> (Text, List<Text>) {
  var state = App.new(number), session = ui.Session.new((80, 24))
  frame = press(keys, edit session, edit state)
  worths = frame.runs()[16..22].map(row => {
    worth = row.last_where(run => run.text.to_int() is not none) else panic("the ground is closed")
    worth.text + if worth.style.color == :green { "*" } else { "" }
  })

  (copy frame.text().lines()[22], worths)
}

test "the target for Worth rises after a wasteful week" {
  expect worths_after(7, "").0.ends_with("The fleet must average 536.")

  // The crews lack 2,735,736 kr, and 3,862 kg of redfish is left.
  (line, worths) = worths_after(7, play)
  expect line.ends_with("The fleet must average 709.")
  expect worths[Int(Ground.rost)] == "678"
}

test "one crew's surplus doesn't lower the target" {
  // Skarven has 830,472 kr. The others lack 1,621,272 kr, and 886 kg is left.
  expect worths_after(7, "{play}{play}p").0.ends_with("The fleet must average 1830.")
}

test "the target falls after thrifty weeks" {
  // The crews lack 1,538,568 kr, and 4,126 kg is left.
  (line, worths) = worths_after(7, seine_everywhere + play.repeat(4))
  expect line.ends_with("The fleet must average 373.")
  expect worths[Int(Ground.malangen)] == "474*" and worths[Int(Ground.egga)] == "219"
}

test "a Worth that equals the target is green, and one that's a krone short isn't" {
  (line, worths) = worths_after(1632, play)
  expect line.ends_with("average 655.") and worths[Int(Ground.malangen)] == "655*"

  (higher_line, same_worths) = worths_after(157, play)
  expect higher_line.ends_with("average 656.") and same_worths[Int(Ground.malangen)] == "655"
}

test "a trip that loses money has a Worth below 0, which is rounded down" {
  // At the middle of the estimates, this loses 4 kr a day, for 17 kg of redfish.
  table = frame_in(Season.new(974), "2j2jj2sj2k")
  expect line_of(table, "Skarven in").starts_with("Skarven in week 1, with a seine")
  expect line_of(table, ">2 Vestfjorden").ends_with(" -1?")

  late = frame_in(Season.new(7), "jjjjllllllls")
  expect line_of(late, "1 Røstbanken").ends_with(" -150?")
  expect line_of(late, "3 Egga").ends_with(" -7?")
  expect line_of(late, ">6 Nordkapp").ends_with(" 1305?")
}

test "once every crew has its living, the target is 0" {
  keys = seine_everywhere + play.repeat(7)
  (_, worths) = worths_after(2152, keys)
  expect worths.all(worth => worth.ends_with("*")) and worths[Int(Ground.malangen)] == "321*"
  expect worths_after(2152, "{keys}p").0
    == "Worth is kroner earned per kg of redfish. Every crew has its living."
}

fn advice_of(table: Frame) -> Text { copy table.text().lines()[22] }

test "the target is shown beside the warning about a closure" {
  expect advice_of(frame_in(Season.new(7), "ll")).ends_with(": 46%. The fleet must average 536.")

  var state = App.new(7), session = ui.Session.new((80, 24))
  expect advice_of(press(play.repeat(2), edit session, edit state)).contains(": 100%.")
  for _ in Boat.all {
    for keys in ["", "l", "l", "l", "l", "l"] {
      expect advice_of(press(keys, edit session, edit state)).ends_with("must average 1830.")
    }

    _ = press("jhhhhh", edit session, edit state)
  }
}

test "the target for the last kilogram of redfish fits, with the warning and a gale" {
  table = frame_in(Season.new(5024, has_gales: true), play.repeat(3))
  expect advice_of(table).ends_with(": 100%. The fleet must average 1265706.")
  expect line_of(table, "Terna in").starts_with("Terna in week 4, with a gillnet")
  expect line_of(table, "Terna in").ends_with("[4] Gale: Fugløybanken to Nordkapp, 6 days")
}

test "that every crew has its living is shown beside the warning too" {
  table = frame_in(Season.new(5), "jjjsfjsfkkkk" + play.repeat(7))
  expect line_of(table, "Terna in").starts_with("Terna in week 8")
  expect advice_of(table).ends_with(": 100%. Every crew has its living.")
}

test "the help says what a green Worth means" {
  expect frame_after("?").text().contains("A green Worth meets the target")
}

test "a closed ground says which species closed it" {
  keys = chase_haddock + play.repeat(7)
  expect line_after(keys, "4 Malangen") == "4 Malangen Closed: no haddock allowance is left"
  expect not line_after(keys, "1 Røstbanken").contains("Closed")
}

test "the report sets each haul beside its forecast" {
  expect line_after(sail, "Terna") == "Terna Vestfjorden g 3.9 0.4 - 258 84k 6"
  expect line_after(sail, "6-day") == "6-day forecast 2.2…7.9 0.1…0.5 - 18…438 30…200k"
  expect line_after("p{sail}", "Terna") == "Terna stayed in port"
}

test "the report shows what the haul ruled out" {
  expect line_after(sail, "Egga").contains("░")
  expect not line_after(sail, "Malangen").contains("░")
}

test "the report announces a closure in the week that it happens" {
  expect line_after(play + sail, "No ") == "No redfish allowance is left. Every ground is closed."

  news = "No haddock allowance is left. 5 of the grounds are closed."
  week_7 = chase_haddock + play.repeat(6) + sail
  week_8 = chase_haddock + play.repeat(7) + sail
  expect line_after(week_7, "No ") == news
  expect not frame_after(week_8).text().contains(news)
  expect line_after(week_8, "Terna").ends_with("was closed, so the boat lay in port")
}

test "keys that are meant for the plan do nothing in the report" {
  expect orders_after("{sail}4p ", "Terna") == "Terna" + " Ves g".repeat(8)
}

test "selecting a played week shows its hauls again" {
  expect line_after("{play}{left}", "Terna Vestfjorden") == line_after(sail, "Terna")
}

test "when every ground is closed, the season ends without playing the empty weeks" {
  keys = play.repeat(2)
  expect line_after(keys, "4 of") == "4 of the 5 crews didn't make a living."
  expect line_after(keys, "Redfish") == "Redfish Nothing. It ran out in week 2."
  expect line_after(keys, "Cod").contains("which would have sold for")
}

test "after the last week, the result names the poorest boat" {
  keys = seine_everywhere + play.repeat(8)
  expect line_after(keys, "Your score") == "Your score is 678,724 kr, which is what Krykkja earned."
}

test "from the result, the player can look at the table and come back, or start again" {
  keys = play.repeat(2)
  expect line_after(keys + escape, "The season is over")
    == "The season is over. Enter shows the result, and r plays it again."
  expect frame_after_each([keys, escape, "\r"]).text() == frame_after(keys).text()
  expect line_after("{keys}n", "Week").starts_with("Week [1]")
}

test "u takes back one change at a time, and the projection with it" {
  expect frame_after("4tfuuu").text() == frame_after("").text()
  expect frame_after("4tfu").text() == frame_after("4t").text()
  expect frame_after("444u").text() == frame_after("").text()
}

test "u doesn't reach back past a week that has been played" {
  keys = "4{play}u"
  expect orders_after(keys, "Terna").starts_with("Terna Mal g Ves g")
  expect frame_after(keys).text().contains("There's no change of plan to undo.")
}

fn quits(keys: Str) -> Bool {
  var state = App.new(1), session = ui.Session.new((80, 24))
  session.send_keys(keys)
  _ = render(edit session, edit state)
  session.has_quit()
}

test "q asks first if there's a season to lose" {
  expect quits("q") and quits("{play}{play}q")
  expect not quits("4q") and not quits("{sail}q") and not quits("4qny")
  expect quits("4qy")
  expect frame_after("4q\r5n").text() == frame_after("4").text()
}

test "q drops the question about sailing, and acts as it does on the table" {
  expect quits("\rq") and not quits("4\rq") and quits("4\rqy")
  expect frame_after("4\rq").text() == frame_after("4q").text()
  expect frame_after("4\rqny").text() == frame_after("4").text()
}

test "no keys change a played week, or leave the projection stale" (
  number: SeasonNumber,
  choices: List<u8>,
) {
  set_time_limit(120s)
  var state = App.new(number), session = ui.Session.new((80, 24))
  _ = render(edit session, edit state)
  for choice in choices {
    before = state.season
    events = session.active_events()
    session.send_event(events[choice % events.size])
    _ = render(edit session, edit state)
    if session.has_quit() { return }

    expect state.outlook == state.season.outlook()
    if before.is_over() and state.season.reports.is_empty() { continue }  // A new season began.
    played = before.reports.size
    expect state.season.reports[..played] == before.reports
    expect state.season.plan.weeks[..played] == before.plan.weeks[..played]
  }
}

test "? shows the help, and Enter goes back without playing a week" {
  expect frame_after("4?").text().contains("Five boats share their catch allowances for 8 weeks.")
  expect frame_after("4?\r").text() == frame_after("4").text()
}

test "keys don't play a game that the terminal is too small to show" {
  var state = App.new(1), session = ui.Session.new((79, 24))
  session.send_keys("4{sail}")
  _ = render(edit session, edit state)
  session.resize((80, 24))
  expect render(edit session, edit state).text() == frame_after("").text()
}

test "while the terminal is too small to show the question, y doesn't sail, and q still quits" {
  var state = App.new(1), session = ui.Session.new((80, 24))
  question = press("\r", edit session, edit state).text()
  session.resize(each((79, 24), (80, 23)))
  expect not press("yn", edit session, edit state).text().contains("Sail")
  session.resize((80, 24))
  expect render(edit session, edit state).text() == question

  session.resize((79, 24))
  _ = press("q", edit session, edit state)
  expect session.has_quit()
}

// Presses keys on the table of a season, with Terna's next week selected.
fn frame_in(season: Season, keys: Str, size: (Int, Int) = (80, 24)) -> Frame {
  var state = app_showing(season, :planner, season.reports.size), session = ui.Session.new(size)
  press(keys, edit session, edit state)
}

fn five_day_gale() -> Season { season_with([Gale { center: :vestfjord, days: 5 }]) }

fn six_day_gale() -> Season { season_with([Gale { center: :rost, days: 6 }]) }

// Returns each boat's Days in a report, with ! if it's red.
fn days_in(report: Frame) -> List<Text> {
  [2, 4, 6, 8, 10].map(row => {
    days = report.runs()[row].last_where(run => not run.text.is_blank()) else panic("it's blank")
    days.text.trim() + if days.style.color == :red { "!" } else { "" }
  })
}

test "the report names its gale, and has the forecasts for the days that it left" {
  report = frame_in(five_day_gale(), sail)
  expect line_of(report, "The haul").ends_with("─ Gale: Røstbanken to Egga, 5 days")
  expect line_of(report, "4-day forecast").ends_with(" 76…442k")
  expect days_in(report) == ["1", "1", "6", "4", "6"]
  expect line_of(frame_in(five_day_gale(), "{play}h"), "The haul") == line_of(report, "The haul")
}

test "Days is red where a closure cost a day" {
  expect days_in(frame_in(season_in_third_gale(days: 3), sail)) == ["1!", "1!", "4!", "4!", "4!"]
}

test "a boat held all week was stormbound, and one that was let go too late was closed" {
  (season, keys, word) = each(
    (six_day_gale(), "jjj1", "stormbound"),
    (season_in_third_gale(days: 6), "", "stormbound"),
    (season_in_third_gale(days: 5), "", "closed"),
  )

  report = frame_in(season, keys + sail)
  expect line_of(report, "Terna") == "Terna Vestfjorden g was {word}, so the boat lay in port"
  expect line_of(report, "Lunde") == "Lunde Røstbanken g was {word}, so the boat lay in port"
}

// Returns the marks of one week's cells, with a space for a cell that has none.
fn marks_in(table: Frame, week: Week) -> Text {
  table.text().lines()[3..8].map(line => "{line.char_list()[14 + 6 * week]}").join("")
}

test "the table names the gale whichever cell is selected, and marks the orders that it will hold" {
  table = frame_in(five_day_gale(), each("", "l", "jjl", "jjjjlllllll"))
  expect table.text().lines()[14].ends_with("─ [1] Gale: Røstbanken to Egga, 5 days")
  expect marks_in(table, 0) == "~~ ~ " and table.text().count("~") == 3
}

test "the gale's name leaves the longest heading whole" {
  expect line_of(frame_in(six_day_gale(), "jjg"), "Krykkja in")
    == "Krykkja in week 1, with a gillnet ── [1] Gale: Røstbanken to Vestfjorden, 6 days"
}

test "looking back shows that week's gale, and still names the announced one" {
  table = frame_in(season_in_third_gale(days: 5), "hp", (80, each(24, 28)))
  expect line_of(table, "The haul of week 2").ends_with("─ Gale: Fugløybanken to Nordkapp, 3 days")
  expect line_of(table, "[3]") == "[3] Gale: Røstbanken to Vestfjorden, 5 days"
  expect line_of(table, "Havørn Nordkapp").ends_with(" 5")
  expect table.text().contains("That week has been played")
}

test "the mark and the question follow the plan" {
  expect frame_in(five_day_gale(), "\r").text().contains("will hold Terna, Lunde and Skarven.")
  expect marks_in(frame_in(five_day_gale(), "4"), 0) == " ~ ~ "
  expect frame_in(five_day_gale(), "4ll\r").text().contains("will hold Lunde and Skarven.")
  expect marks_in(frame_in(five_day_gale(), "4u"), 0) == "~~ ~ "
  expect frame_in(five_day_gale(), "4jp\r").text().contains("will hold Skarven.")
  expect not frame_in(five_day_gale(), "4jpjj5\r").text().contains("will hold")
}

test "the question can name the whole fleet without covering the gale's name" {
  text = frame_in(five_day_gale(), "jj1jj1\r").text()
  expect text.contains("The gale will hold Terna, Lunde, Krykkja, Skarven and Havørn.")
  expect text.contains("That can't be undone.") and text.contains("y sail")
  expect text.contains("[1] Gale: Røstbanken to Egga, 5 days")
}

test "a closure's mark comes before the gale's, and counts only the days that the gale leaves" {
  late = frame_in(season_in_third_gale(days: 5), "")
  expect marks_in(late, 2).starts_with("!!") and late.text().contains("Odds that a closure")
  held = frame_in(season_in_third_gale(days: 6), "")
  expect marks_in(held, 2).starts_with("~~") and not held.text().contains("Odds that a closure")
}

test "once every ground is closed, no gale is named for the weeks that pass" {
  var state = app_showing(season_in_third_gale(days: 6), :planner, 2)
  var session = ui.Session.new((80, 24))
  expect press(play, edit session, edit state).text().contains("Your score is 178,488 kr")
  expect marks_in(press(escape, edit session, edit state), 2) == "  !!!"
  table = press("l", edit session, edit state)
  expect not table.text().contains("Gale") and marks_in(table, 3) == "!!!!!"
  expect line_of(table, "Terna Vestfjorden").contains("was closed")
}

test "the grounds are forecast for the days that the gale leaves, in its week alone" {
  table = frame_in(five_day_gale(), "")
  expect line_of(table, "1 Røst") == "1 Røstbanken +1 106%↑ 1 0.4…1.4 - 0.3…1.1 5…105 8…48k 615?"
  expect line_of(table, "4 Mal") == "4 Malangen 130%* 6 2.3…8.3 0.6…2.4 2.2…7.9 24…570 52…324k 745?"
  expect frame_in(five_day_gale(), "l").runs()[15..22]
    == frame_in(Season.new(7), "l").runs()[15..22]
}

test "a ground with no day left is stormbound, and stays untried" {
  table = frame_in(six_day_gale(), "")
  expect line_of(table, "1 Røst") == "1 Røstbanken +1 106%↑ 0 Stormbound all week"
  expect line_of(table, ">2") == ">2 Vestfjorden 70%↑ 0 Stormbound all week"
  expect line_of(table, "3 Egga").starts_with("3 Egga +1 118%↑ 6 ")

  next = frame_in(six_day_gale(), "jjj1{play}l")
  expect line_of(next, "2 Vest").ends_with("?") and not line_of(next, "1 Røst").ends_with("?")
}

test "a closed ground is listed as closed in a gale too, and a boat that's sent there is held" {
  // The first seven gales pass the fleet by, so it uses up the haddock as in calm weather.
  gales = List.filled(7, Gale { center: :rost, days: 6 }) + [Gale { center: :nordkapp, days: 6 }]
  keys = chase_haddock + play.repeat(7)
  table = frame_in(season_with(gales, number: 1), keys)
  expect line_of(table, ">5") == ">5 Fugløybanken Closed: no haddock allowance is left"
  expect marks_in(table, 7) == "~!~!!"

  report = frame_in(season_with(gales, number: 1), keys + sail)
  expect line_of(report, "Terna").contains("was stormbound")
  expect line_of(report, "Havørn").contains("was closed")
}

test "the longest season's name fits beside the title" {
  expect line_of(frame_in(Season.new(Int.max_value(), has_gales: true), ""), "THE FISH")
    == "THE FISH YOU DIDN'T WANT Season 9223372036854775807 with gales"
}

test "n on the result starts another season of the same kind" {
  has_gales = each(false, true)
  result = frame_in(Season.new(7, has_gales), play.repeat(4)).text()
  expect result.starts_with("Season 7 with gales is over") == has_gales

  table = frame_in(Season.new(7, has_gales), play.repeat(4) + "n")
  expect line_of(table, "Week").starts_with("Week [1]")
  expect line_of(table, "THE FISH").ends_with(" with gales") == has_gales
  expect table.text().contains("Gale: ") == has_gales
}

test "the help explains gales and their option, in a calm season too" {
  expect line_after("?", "--gales").contains("a gale of 3 to 6 days each week")
  expect line_after("?", "~").contains("holds the boat in port")
}

test "r on the result brings back the table as it was at the start" {
  var state = App.new(7), session = ui.Session.new((80, 24))
  start = render(edit session, edit state)
  expect press(play.repeat(3), edit session, edit state).text().contains("score is 233,862 kr")

  table = press("r", edit session, edit state)
  expect table.runs() == start.runs()
  expect line_of(table, "THE FISH").ends_with(" Season 7")
  expect line_of(table, "Week").starts_with("Week [1]")
  expect line_of(table, "The poorest").ends_with("for 119…600k. Odds that all make 750k: 2%")
  _ = press("q", edit session, edit state)
  expect session.has_quit()
}

// In season 7, this gives Skarven and Havørn seines once week 1 is played, and ends in week 5.
const seines_from_week_2 = "{play}jjjsfjsf" + play.repeat(4)

test "r keeps the orders that were given along the way, and nothing else" {
  var state = App.new(7), session = ui.Session.new((80, 24))
  expect press(seines_from_week_2, edit session, edit state).text().contains("score is 568,800 kr")

  table = press("r", edit session, edit state)
  expect orders_of(table, "Skarven") == "Skarven Egg t" + " Egg s".repeat(7)
  expect orders_of(table, "Havørn") == "Havørn Nor t" + " Nor s".repeat(7)
  for line in table.text().lines()[3..8] { expect line.contains(" 0k ") }
  expect line_of(table, "The poorest").ends_with("for 300…919k. Odds that all make 750k: 18%")
  for line in table.text().lines()[16..22] { expect line.trim().ends_with("?") }
  expect line_of(table, "Worth is").ends_with("The fleet must average 536.")
  expect table.runs() == frame_in(Season.new(7), "ljjjsfjsfhkkkk").runs()

  expect press("u", edit session, edit state).text().contains("There's no change of plan to undo.")
  expect press("q", edit session, edit state).text().contains("Give up this season?")
}

test "with the plan unchanged, a second go earns what the first did" {
  var state = App.new(7), session = ui.Session.new((80, 24))
  result = press(seines_from_week_2, edit session, edit state)
  table = press("r", edit session, edit state)
  expect press(play.repeat(5), edit session, edit state).runs() == result.runs()
  expect Boat.all.map(boat => state.season.books.earned(boat))
    == [568_800, 1_180_572, 672_552, 887_868, 863_352]

  expect press("r", edit session, edit state).runs() == table.runs()
}

test "a second go can be planned afresh, and n after it has the skippers' first plan" {
  var state = App.new(7), session = ui.Session.new((80, 24))
  table = press("{seines_from_week_2}r4f", edit session, edit state)
  expect orders_of(table, "Terna") == "Terna" + " Mal g".repeat(8)
  expect line_of(table, "The poorest").ends_with("for 273…842k. Odds that all make 750k: 10%")

  // On the result, these keys do nothing.
  result = press(play.repeat(8), edit session, edit state)
  expect line_of(result, "Your score") == "Your score is 615,036 kr, which is what Krykkja earned."

  _ = press("n", edit session, edit state)
  expect without_scores(state) == App.new(state.season.number)
  expect state.season.plan == Plan.habitual()
  expect state.scores.map(score => score.kroner) == [568_800, 615_036]
}

test "r on the table starts a season with gales again, and does nothing on its last report" {
  var state = App.new(7, has_gales: true), session = ui.Session.new((80, 24))
  report = press(play.repeat(2) + sail, edit session, edit state)
  expect report.text().starts_with("The haul of week 3")
  expect report.text().contains("Every ground is closed.")
  expect line_of(report, "Krykkja").contains("was stormbound")
  expect press("r", edit session, edit state).runs() == report.runs()
  expect press("\r", edit session, edit state).text().contains("Your score is 81,642 kr")

  _ = press(escape, edit session, edit state)
  _ = press("jjjjlll", edit session, edit state)
  expect state.boat is :havorn and state.week == 5

  table = press("r", edit session, edit state)
  expect line_of(table, "THE FISH").ends_with(" Season 7 with gales")
  expect line_of(table, "Terna in week 1,").ends_with("[1] Gale: Malangen to Nordkapp, 5 days")
  expect line_of(table, "The poorest").contains("heading for 41…461k.")
  expect ui.highlighted_text(press("jjll", edit session, edit state)).trim() == "Fug s"
}

test "a boat in port keeps its net for another go, in a week that it never reached" {
  havorn_in_week_8 = "jjjjlllllll"
  keys = "{havorn_in_week_8}sp" + play.repeat(3) + "r{havorn_in_week_8}"
  expect ui.highlighted_text(frame_in(Season.new(7), keys)).trim() == "port"
  expect ui.highlighted_text(frame_in(Season.new(7), "{keys}6")).trim() == "Nor s"
}

test "r does nothing on the help, on a report or under a question" {
  var state = App.new(7), session = ui.Session.new((80, 24))
  _ = press(each("j4?", "j4{sail}", "j4\r", "j4q"), edit session, edit state)
  before = state
  _ = press("r", edit session, edit state)
  expect state == before
}

test "in the middle of a season, r on the table changes nothing but the message" {
  var state = App.new(7), session = ui.Session.new((80, 24))
  _ = press(each(play, "{play}j4h"), edit session, edit state)
  var expected = copy state
  expected.refuse("You can play this season again once it's over.")
  _ = press("r", edit session, edit state)
  expect state == expected
}

test "r does nothing on the help of a season that's over" {
  expect frame_after_each([play.repeat(2), escape, "?r"]).text() == frame_after("?").text()
}

test "until the season is over, r on the table says so, and leaves the selection and undo alone" {
  var state = App.new(7), session = ui.Session.new((80, 24))
  table = press("jll4fr", edit session, edit state)
  expect state.boat is :lunde and state.week == 2
  expect orders_of(table, "Lunde") == "Lunde Røs g Røs g" + " Mal g".repeat(6)
  expect line_of(table, "You can") == "You can play this season again once it's over."

  expect orders_of(press("u", edit session, edit state), "Lunde")
    == "Lunde Røs g Røs g Mal g" + " Røs g".repeat(5)
  expect orders_of(press("u", edit session, edit state), "Lunde") == "Lunde" + " Røs g".repeat(8)

  later = press("{play}r", edit session, edit state)
  expect line_of(later, "You can") == line_of(table, "You can")
  expect line_of(later, "Week").starts_with("Week 1 [2]")
}

test "the result and the help give the key for another go" {
  expect line_after(play.repeat(2), "r play")
    == "r play again n new season Esc look at the table q quit"

  expect line_after("?", "r ").contains("play it again from week 1 with your plan")
}
