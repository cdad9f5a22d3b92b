// The table, the allowances and the gale's name. figures.tests checks every figure on this page.
import ./driver { Game, escape, play }
import ./seasons { five_day_gale, season_in_third_gale, six_day_gale }

test "the plan starts with every boat on its home ground" {
  table = Game.new(1).screen()
  expect table.orders("Terna").starts_with("Terna" + " Ves g".repeat(8))
  expect table.orders("Havørn").starts_with("Havørn" + " Nor t".repeat(8))
}

test "cells that a closure may cut short are marked, and the redfish is seen to run out" {
  expect Game.new(1).press(play).line("Terna").starts_with("Terna Ves g Ves g?Ves g!Ves g!")
  expect Game.new(1).screen().line("Redfish").ends_with("gone gone kg left after the week")
}

test "the projection follows the plan" {
  table = Game.new(1).press("pf")
  expect table.line("Terna") == "Terna" + " port".repeat(8) + " 0k 0k 0%"
  expect table.line("The poorest")
    == "The poorest boat is heading for 0k. Odds that all make 750k: 0%"
}

test "the allowances fill as the weeks are played, until the redfish is gone" {
  expect Game.new(1).screen().line("Cod").contains("0 of 170 t")
  expect Game.new(1).press(play).contains("4026 of 7000 kg")
  last_row = Game.new(1).press(play.repeat(2) + escape).rows()[13]
  expect last_row.starts_with("Redfish  " + "█".repeat(28)) and last_row.ends_with("gone")
}

test "the longest season's name fits beside the title" {
  expect Game.new(Int.max_value(), has_gales: true).screen().line("THE FISH")
    == "THE FISH YOU DIDN'T WANT Season 9223372036854775807 with gales"
}

test "the table names the gale whichever cell is selected, and marks the orders that it will hold" {
  table = Game.in_season(five_day_gale()).press(each("", "l", "jjl", "jjjjlllllll"))
  expect table.rows()[14].ends_with("─ [1] Gale: Røstbanken to Egga, 5 days")
  expect table.marks(0) == "~~ ~ " and table.text().count("~") == 3
}

test "the gale's name leaves the longest heading whole" {
  expect Game.in_season(six_day_gale()).press("jjg").line("Krykkja in")
    == "Krykkja in week 1, with a gillnet ── [1] Gale: Røstbanken to Vestfjorden, 6 days"
}

test "looking back shows that week's gale, and still names the announced one" {
  var game = Game.in_season(season_in_third_gale(days: 5))
  _ = game.resize(80, each(24, 28))
  table = game.press("hp")
  expect table.line("The haul of week 2").ends_with("─ Gale: Fugløybanken to Nordkapp, 3 days")
  expect table.line("[3]") == "[3] Gale: Røstbanken to Vestfjorden, 5 days"
  expect table.line("Havørn Nordkapp").ends_with(" 5")
  expect table.contains("That week has been played")
}

test "a closure's mark comes before the gale's, and counts only the days that the gale leaves" {
  late = Game.in_season(season_in_third_gale(days: 5)).screen()
  expect late.marks(2).starts_with("!!") and late.contains("Odds that a closure")
  held = Game.in_season(season_in_third_gale(days: 6)).screen()
  expect held.marks(2).starts_with("~~") and not held.contains("Odds that a closure")
}

test "once every ground is closed, no gale is named for the weeks that pass" {
  var game = Game.in_season(season_in_third_gale(days: 6))
  expect game.press(play).contains("Your score is 178,488 kr")
  expect game.press(escape).marks(2) == "  !!!"
  table = game.press("l")
  expect not table.contains("Gale") and table.marks(3) == "!!!!!"
  expect table.line("Terna Vestfjorden").contains("was closed")
}
