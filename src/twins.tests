// Checks that nothing peeks. Two seasons with the same keys, hauls and announced gales so far have
// to look the same, apart from their numbers.
import extra/tui { Run }
import ./app { App, app_showing, twin_app }
import ./driver { Game, escape, play, sail, seine_everywhere }
import ./gales { Gale }
import ./keys { game_keys, keys_in, openings, random_keys, unused_keys }
import ./seasons { SeasonNumber, season_with }

// All that the player sees but the season's number, which moves the spaces and the rule beside it.
data Sight { heading: Text, rows: List<List<Run>>, has_quit: Bool }

fn sight_after(keys: Str, edit game: Game) -> Sight {
  screen = game.press(keys)
  heading = screen.rows()[0].replace("Season {game.state.season.number}", "").replace("─", "")
  Sight {
    heading: heading.words().list().join(" "),
    rows: copy screen.runs()[1..],
    has_quit: screen.has_quit,
  }
}

// Presses the key in this game, and in a twin whose sea is as unlike it as the hauls allow, and
// whose later gales are its own.
fn press_in_both(key: Str, edit game: Game, twin_number: SeasonNumber) {
  before = game.state

  // The keys go on after q, so each is pressed in a game that hasn't quit.
  game = Game.of(before)
  sight = sight_after(key, edit game)

  // Two new seasons with gales have each announced a gale of their own.
  is_new_season = key != "r" and before.season.is_over() and not game.state.season.is_over()
  if is_new_season and before.season.has_gales() { return }

  // A key that starts a new season, or another go, leaves no reports.
  reports = if before.season.is_over() { before.season.reports } else { game.state.season.reports }
  var twin = Game.of(twin_app(before, twin_number, reports))
  expect sight_after(key, edit twin) == sight

  // Nor is anything put by to be shown later. In one sea, the two games are the same.
  expect twin_app(twin.state, 1, twin.state.season.reports)
    == twin_app(game.state, 1, game.state.season.reports)
}

// Each key has a twin of its own, so that many seas are tried.
fn check_twins(number: SeasonNumber, keys: [Text], has_gales: Bool = false) {
  var game = Game.new(number, has_gales)
  for at, key in keys { press_in_both(key, edit game, 100 + at) }
}

test "a week that would use up the redfish looks like one that wouldn't, until it's played" {
  var first = Game.new(1), second = Game.new(2)
  for key in keys_in("?\r" + "3tj".repeat(5) + "\r") {
    expect sight_after(key, edit first) == sight_after(key, edit second)
  }

  expect sight_after("y", edit first) != sight_after("y", edit second)
  expect first.state.season.books.caught(:redfish) == 7270
  expect second.state.season.books.caught(:redfish) == 3654
}

test "every season starts the same" (number: SeasonNumber) {
  expect twin_app(App.new(number), 1, []) == App.new(1)
}

test "twins look the same after any keys" (number: SeasonNumber, seed: Int) {
  check_twins(number, random_keys(seed))
}

test "every season with gales starts the same, but for its first gale" (number: SeasonNumber) {
  state = App.new(number, has_gales: true)
  first = state.season.announced_gale() else panic("every ground is open")
  expect twin_app(state, 1, []) == app_showing(season_with([first], number: 1), :planner)
}

test "twins with gales look the same after any keys" (number: SeasonNumber, seed: Int) {
  check_twins(number, random_keys(seed), has_gales: true)
}

test "seasons with the same first gale look the same until week 1 is played" {
  first = Gale { center: :vestfjord, days: 5 }
  var mild = Game.in_season(season_with([first] + [Gale { center: :rost, days: 3 }; 7], 7))
  var wild = Game.in_season(season_with([first] + [Gale { center: :egga, days: 6 }; 7], 8))
  for key in keys_in("?\r" + "l3tj".repeat(7) + "hhf\rnu\r") {
    expect sight_after(key, edit mild) == sight_after(key, edit wild)
  }

  expect sight_after("y\r", edit mild) != sight_after("y\r", edit wild)
}

test "twins look the same after every key on every page, and under every question" {
  var start = Game.new(1, has_gales: each(false, true))
  _ = start.press(each(openings()))
  for at, key in game_keys + unused_keys() {
    var game = Game.of(start.state)
    press_in_both(key, edit game, 100 + at)
  }
}

test "twins look the same through a whole season, up to the last of the redfish" {
  week = each("l4hjs2kuh{play}", "t3j5ku{play}")
  check_twins(each(1..=3), keys_in(seine_everywhere + week.repeat(8)), each(false, true))
}

test "twins look the same when the season is over and r is pressed" {
  var game = Game.new(7, has_gales: each(false, true))
  _ = game.press(play.repeat(3) + each("", escape))
  expect game.state.season.is_over()
  press_in_both("r", edit game, 100)
  expect not game.state.season.is_over()
}

test "a twin has the same hauls so far, and different ones ahead" {
  var game = Game.new(7)
  _ = game.press(play)
  var twin = Game.of(twin_app(App.new(7), 8, game.state.season.reports))
  _ = twin.press(play)
  expect twin.state.season.reports == game.state.season.reports
  expect sight_after(sail, edit twin) != sight_after(sail, edit game)
}

test "a twin has the gales announced so far, and different ones ahead" {
  var game = Game.new(7, has_gales: true)
  var twin = Game.of(twin_app(game.state, 8, []))
  expect twin.state.season.announced_gale() == game.state.season.announced_gale()
  _ = game.press(sail)
  _ = twin.press(sail)
  expect twin.state.season.announced_gale() != game.state.season.announced_gale()
}
