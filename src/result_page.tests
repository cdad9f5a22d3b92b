import ./balance { played_carefully }
import ./driver { Game, escape, play, seine_everywhere }

test "when every ground is closed, the season ends without playing the empty weeks" {
  result = Game.new(1).press(play.repeat(2))
  expect result.line("4 of") == "4 of the 5 crews didn't make a living."
  expect result.line("Redfish") == "Redfish Nothing. It ran out in week 2."
  expect result.line("Cod").contains("which would have sold for")
}

test "after the last week, the result names the poorest boat" {
  result = Game.new(1).press(seine_everywhere + play.repeat(8))
  expect result.line("Your score") == "Your score is 678,724 kr, which is what Krykkja earned."
}

test "a win is announced" {
  expect draw(played_carefully(1)).text().contains("Every crew made a living.")
}

test "the result gives its keys" {
  expect Game.new(1).press(play.repeat(2)).line("r play")
    == "r play again n new season Esc look at the table q quit"
}

test "from the result, the player can look at the table and come back, or start again" {
  var game = Game.new(1)
  result = game.press(play.repeat(2))
  expect game.press(escape).line("The season is over")
    == "The season is over. Enter shows the result, and r plays it again."
  expect game.press("\r").text() == result.text()
  expect game.press("n").line("Week").starts_with("Week [1]")
}
