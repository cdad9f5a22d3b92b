import ./driver { Game }

test "? shows the help, and Enter goes back without playing a week" {
  expect Game.new(1).press("4?").contains("Five boats share their catch allowances for 8 weeks.")
  expect Game.new(1).press("4?\r").text() == Game.new(1).press("4").text()
}

test "the help says what a green Worth means" {
  expect Game.new(1).press("?").contains("A green Worth meets the target")
}

test "the help explains gales and their option, in a calm season too" {
  help = Game.new(1).press("?")
  expect help.line("--gales").contains("a gale of 3 to 6 days each week")
  expect help.line("~").contains("holds the boat in port")
}

test "the help gives the key for another go" {
  expect Game.new(1).press("?").line("r ").contains("play it again from week 1 with your plan")
}

// A haul can widen the season's ranges, as a test in projections.tests shows.
test "the only thing that the help says a haul narrows is a ground's forecast" {
  help = draw().text()
  expect help.contains("Hauls narrow a ground's forecast") and help.count("narrow") == 1
}
