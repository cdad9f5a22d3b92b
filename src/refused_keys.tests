// The keys that the table refuses with a message.
import ./driver { Game, left, play, right }

test "a week that has been played can't be changed" {
  var game = Game.new(1)
  table = game.press("{play}{left}" + each("4", "s", "p"))
  expect table.orders("Terna").starts_with("Terna Ves g Ves g")
  expect table.contains("That week has been played")
  expect not game.press(right).contains("That week has been played")
}

test "f on a played week is refused, and so is the order that it already has, but u still works" {
  var game = Game.new(7)
  _ = game.press("{play}{play}4f")
  table = game.press(each("hhf", "hf", "h2", "hg"))
  expect table.orders("Terna") == "Terna Ves g Ves g" + " Mal g".repeat(6)
  expect table.line("That week")
    == "That week has been played. You can only change the weeks ahead."

  expect game.press("u").orders("Terna") == "Terna Ves g Ves g Mal g" + " Ves g".repeat(5)
  expect game.press("u").orders("Terna") == "Terna" + " Ves g".repeat(8)
}

test "u doesn't reach back past a week that has been played" {
  table = Game.new(1).press("4{play}u")
  expect table.orders("Terna").starts_with("Terna Mal g Ves g")
  expect table.contains("There's no change of plan to undo.")
}

test "until the season is over, r on the table says so, and leaves the selection and undo alone" {
  var game = Game.new(7)
  table = game.press("jll4fr")
  expect game.state.boat is :lunde and game.state.week == 2
  expect table.orders("Lunde") == "Lunde Røs g Røs g" + " Mal g".repeat(6)
  expect table.line("You can") == "You can play this season again once it's over."

  expect game.press("u").orders("Lunde") == "Lunde Røs g Røs g Mal g" + " Røs g".repeat(5)
  expect game.press("u").orders("Lunde") == "Lunde" + " Røs g".repeat(8)

  later = game.press("{play}r")
  expect later.line("You can") == table.line("You can")
  expect later.line("Week").starts_with("Week 1 [2]")
}

test "in the middle of a season, r on the table changes nothing but the message" {
  var game = Game.new(7)
  _ = game.press(each(play, "{play}j4h"))
  var expected = copy game.state
  expected.refuse("You can play this season again once it's over.")
  _ = game.press("r")
  expect game.state == expected
}

test "a message outlasts the help, and goes with a move, even one that's stopped by the edge" {
  var game = Game.new(7)
  expect game.press("u").advice() == "There's no change of plan to undo."
  expect game.press("?\r").advice() == "There's no change of plan to undo."
  expect game.press("h").advice()
    == "Worth is kroner earned per kg of redfish. The fleet must average 536."
}
