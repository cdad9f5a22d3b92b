// The list of grounds. Its last column has tests of its own, in worth.tests.
import ./driver { Game, chase_haddock, play, sail }
import ./gales { Gale }
import ./seasons { five_day_gale, season_with, six_day_gale }

test "the grounds are compared for the selected boat, week and net" {
  expect Game.new(1).press("jlt").line("Lunde in").starts_with("Lunde in week 2, with a trawl")
  table = Game.new(1).screen()
  expect table.line(">2") == ">2 Vestfjorden 70%↑ 2.2…7.9 0.1…0.5 - 18…438 30…200k 598?"
  expect table.line("1 Røst").starts_with("1 Røstbanken +1 106%↑")
}

test "a ground loses its question mark when it has been fished" {
  table = Game.new(1).press(play)
  expect not table.line(">2").ends_with("?")
  expect table.line("4 Malangen").ends_with("?")
}

test "a closed ground says which species closed it" {
  table = Game.new(1).press(chase_haddock + play.repeat(7))
  expect table.line("4 Malangen") == "4 Malangen Closed: no haddock allowance is left"
  expect not table.line("1 Røstbanken").contains("Closed")
}

test "the grounds are forecast for the days that the gale leaves, in its week alone" {
  table = Game.in_season(five_day_gale()).screen()
  expect table.line("1 Røst") == "1 Røstbanken +1 106%↑ 1 0.4…1.4 - 0.3…1.1 5…105 8…48k 615?"
  expect table.line("4 Mal") == "4 Malangen 130%* 6 2.3…8.3 0.6…2.4 2.2…7.9 24…570 52…324k 745?"
  expect Game.in_season(five_day_gale()).press("l").runs()[15..22]
    == Game.new(7).press("l").runs()[15..22]
}

test "a ground with no day left is stormbound, and stays untried" {
  table = Game.in_season(six_day_gale()).screen()
  expect table.line("1 Røst") == "1 Røstbanken +1 106%↑ 0 Stormbound all week"
  expect table.line(">2") == ">2 Vestfjorden 70%↑ 0 Stormbound all week"
  expect table.line("3 Egga").starts_with("3 Egga +1 118%↑ 6 ")

  next = Game.in_season(six_day_gale()).press("jjj1{play}l")
  expect next.line("2 Vest").ends_with("?") and not next.line("1 Røst").ends_with("?")
}

test "a closed ground is listed as closed in a gale too, and a boat that's sent there is held" {
  // The first seven gales pass the fleet by, so it uses up the haddock as in calm weather.
  gales = List.filled(7, Gale { center: :rost, days: 6 }) + [Gale { center: :nordkapp, days: 6 }]
  keys = chase_haddock + play.repeat(7)
  table = Game.in_season(season_with(gales, number: 1)).press(keys)
  expect table.line(">5") == ">5 Fugløybanken Closed: no haddock allowance is left"
  expect table.marks(7) == "~!~!!"

  report = Game.in_season(season_with(gales, number: 1)).press(keys + sail)
  expect report.line("Terna").contains("was stormbound")
  expect report.line("Havørn").contains("was closed")
}
