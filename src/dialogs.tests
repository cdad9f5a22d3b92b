// The questions before sailing and before quitting.
import ./driver { Game, escape, play, sail }
import ./seasons { five_day_gale }

test "Enter and y play a week, and move on to the next" {
  expect Game.new(1).press(play).line("Week").starts_with("Week 1 [2] 3")
  expect Game.new(1).press("{play}4").orders("Terna").starts_with("Terna Ves g Mal g Ves g")
}

test "holding Enter plays no week, and nor does y on the table" {
  var game = Game.new(7)
  expect game.press("?" + "\r".repeat(1 + 20)).contains("Sail week 1?")

  table = game.press("n").text()
  expect table.contains("[1]") and not table.contains("Sail week")
  for line in table.lines()[3..8] { expect line.contains(" 0k ") }
  expect game.press("y").text() == table
}

test "the question names the week in brackets, and leaves the plan, the selection and undo alone" {
  var game = Game.new(7)
  table = game.press("ll4")
  expect game.press("\r").contains("Sail week 1?")
  expect game.press("p{escape}").runs() == table.runs()
  expect game.state.week == 2 and table.selected_cell() == "Mal g"
  expect game.press("u").selected_cell() == "Ves g"

  report = game.press(sail).rows()
  expect report[0].starts_with("The haul of week 1")
  expect report[2].starts_with("Terna") and report[2].contains(" 62k ")
  expect game.press("\r\r").contains("Sail week 2?")
  expect game.state.season.reports.size == 1
}

test "the mark and the question follow the plan" {
  expect Game.in_season(five_day_gale()).press("\r").contains("will hold Terna, Lunde and Skarven.")
  expect Game.in_season(five_day_gale()).press("4").marks(0) == " ~ ~ "
  expect Game.in_season(five_day_gale()).press("4ll\r").contains("will hold Lunde and Skarven.")
  expect Game.in_season(five_day_gale()).press("4u").marks(0) == "~~ ~ "
  expect Game.in_season(five_day_gale()).press("4jp\r").contains("will hold Skarven.")
  expect not Game.in_season(five_day_gale()).press("4jpjj5\r").contains("will hold")
}

test "the question can name the whole fleet without covering the gale's name" {
  text = Game.in_season(five_day_gale()).press("jj1jj1\r").text()
  expect text.contains("The gale will hold Terna, Lunde, Krykkja, Skarven and Havørn.")
  expect text.contains("That can't be undone.") and text.contains("y sail")
  expect text.contains("[1] Gale: Røstbanken to Egga, 5 days")
}

test "q asks first if there's a season to lose" {
  for keys in ["q", "{play}{play}q", "4qy"] { expect Game.new(1).press(keys).has_quit }
  for keys in ["4q", "{sail}q", "4qny"] { expect not Game.new(1).press(keys).has_quit }
  expect Game.new(1).press("4q\r5n").text() == Game.new(1).press("4").text()
}

test "q drops the question about sailing, and acts as it does on the table" {
  expect Game.new(1).press("\rq").has_quit
  expect not Game.new(1).press("4\rq").has_quit and Game.new(1).press("4\rqy").has_quit
  expect Game.new(1).press("4\rq").text() == Game.new(1).press("4q").text()
  expect Game.new(1).press("4\rqny").text() == Game.new(1).press("4").text()
}
