import ./balance { played_carefully }
import ./driver { Game, escape, play, seine_everywhere }

test "when every ground is closed, the season ends without playing the empty weeks" {
  result = Game.new(1).press(play.repeat(2))
  expect result.line("4 of") == "4 of the 5 crews didn't make a living."
  expect result.line("Redfish") == "Redfish Nothing. It ran out in week 2."
  expect result.line("Cod").contains("which would have sold for")
}

test "after the last week, the result names the poorest boat" {
  result = Game.new(1).press(seine_everywhere + play.repeat(8))
  expect result.line("Your score") == "Your score is 678,724 kr, which is what Krykkja earned."
}

test "a win is announced" {
  expect draw(played_carefully(1)).text().contains("Every crew made a living.")
}

// This gives Skarven a seine on Malangen, and Havørn a seine at home.
const two_seines = "jjj4sfjsf"

test "a good season is called one" {
  var game = Game.new(7)
  expect game.press(two_seines).line("The poorest")
    == "The poorest boat is heading for 335…887k. Odds that all make 750k: 16%"

  result = game.press(play.repeat(8))
  expect result.line("Every crew")
    == "Every crew made a living. It was a good season. A great one pays 1150k."
  expect result.line("Your score") == "Your score is 995,040 kr, which is what Terna earned."
}

test "a great season is talked about" {
  result = Game.new(1063).press(two_seines + play.repeat(8))
  expect result.line("Every crew")
    == "Every crew made a living. They'll talk about this season for years."
  expect result.line("Your score") == "Your score is 1,196,172 kr, which is what Skarven earned."
}

test "a fleet that stays in port scores 0, and leaves its allowances whole" {
  result = Game.new(7).press("pfj".repeat(5) + play.repeat(8))
  expect result.line("5 of") == "5 of the 5 crews didn't make a living."
  expect result.line("Your score") == "Your score is 0 kr, which is what Terna earned."
  expect result.line("Cod") == "Cod 170 t, which would have sold for 4760k"
}

test "a loss can be the score, and has no bar" {
  result = Game.new(7).press("1sfj".repeat(5) + play.repeat(8))
  expect result.line("Your score") == "Your score is -300,000 kr, which is what Havørn earned."
  expect result.line("Krykkja") == "Krykkja -116k │"
  expect result.line("Skarven") == "Skarven 0k │"
  expect result.line("Havørn") == "Havørn -300k │"
}

test "the result gives its keys" {
  expect Game.new(1).press(play.repeat(2)).line("r play")
    == "r play again n new season Esc look at the table q quit"
}

test "from the result, the player can look at the table and come back, or start again" {
  var game = Game.new(1)
  result = game.press(play.repeat(2))
  expect game.press(escape).line("The season is over")
    == "The season is over. Enter shows the result, and r plays it again."
  expect game.press("\r").text() == result.text()
  expect game.press("n").line("Week").starts_with("Week [1]")
}
