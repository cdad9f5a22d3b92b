// Checks that nothing peeks. Two seasons with the same keys, hauls and announced gales so far have
// to look the same, apart from their numbers.
import extra/term_ui as ui
import extra/tui { Run }
import ./app { App, app_showing, twin_app }
import ./gales { Gale }
import ./keys { game_keys, keys_in, openings, random_keys, unused_keys }
import ./seasons { SeasonNumber, season_with }
import ./view

// All that the player sees but the season's number, which moves the spaces and the rule beside it.
data Sight { heading: Text, rows: List<List<Run>>, has_quit: Bool }

fn press(key: Str, edit state: App) -> Sight {
  var session = ui.Session.new((80, 24))
  session.send_keys(key)
  frame = session.render((edit provider) => with ui.View = edit provider { view.show(edit state) })
  heading = frame.text().lines()[0].replace("Season {state.season.number}", "").replace("─", "")
  Sight {
    heading: heading.words().list().join(" "),
    rows: copy frame.runs()[1..],
    has_quit: session.has_quit(),
  }
}

// Presses the key in this game, and in a twin whose sea is as unlike it as the hauls allow, and
// whose later gales are its own.
fn press_in_both(key: Str, edit state: App, twin_number: SeasonNumber) {
  before = state
  sight = press(key, edit state)

  // Two new seasons with gales have each announced a gale of their own.
  is_new_season = key != "r" and before.season.is_over() and not state.season.is_over()
  if is_new_season and before.season.has_gales() { return }

  // A key that starts a new season, or another go, leaves no reports.
  reports = if before.season.is_over() { before.season.reports } else { state.season.reports }
  var twin = twin_app(before, twin_number, reports)
  expect press(key, edit twin) == sight

  // Nor is anything put by to be shown later. In one sea, the two games are the same.
  expect twin_app(twin, 1, twin.season.reports) == twin_app(state, 1, state.season.reports)
}

// Each key has a twin of its own, so that many seas are tried.
fn check_twins(number: SeasonNumber, keys: [Text], has_gales: Bool = false) {
  var state = App.new(number, has_gales)
  for at, key in keys { press_in_both(key, edit state, 100 + at) }
}

test "a week that would use up the redfish looks like one that wouldn't, until it's played" {
  var first = App.new(1), second = App.new(2)
  first.open_help()
  second.open_help()
  for key in keys_in("\r" + "3tj".repeat(5) + "\r") {
    expect press(key, edit first) == press(key, edit second)
  }

  expect press("y", edit first) != press("y", edit second)
  expect first.season.books.caught(:redfish) == 7270
  expect second.season.books.caught(:redfish) == 3654
}

test "every season starts the same" (number: SeasonNumber) {
  expect twin_app(App.new(number), 1, []) == App.new(1)
}

test "twins look the same after any keys" (number: SeasonNumber, seed: Int) {
  check_twins(number, random_keys(seed))
}

test "every season with gales starts the same, but for its first gale" (number: SeasonNumber) {
  state = App.new(number, has_gales: true)
  first = state.season.gale() else panic("every ground is open")
  expect twin_app(state, 1, []) == app_showing(season_with([first], number: 1), :planner)
}

test "twins with gales look the same after any keys" (number: SeasonNumber, seed: Int) {
  check_twins(number, random_keys(seed), has_gales: true)
}

test "seasons with the same first gale look the same until week 1 is played" {
  first = Gale { center: :vestfjord, days: 5 }
  var mild = app_showing(season_with([first] + [Gale { center: :rost, days: 3 }; 7], 7), :help)
  var wild = app_showing(season_with([first] + [Gale { center: :egga, days: 6 }; 7], 8), :help)
  for key in keys_in("\r" + "l3tj".repeat(7) + "hhf\rnu\r") {
    expect press(key, edit mild) == press(key, edit wild)
  }

  expect press("y\r", edit mild) != press("y\r", edit wild)
}

test "twins look the same after every key on every page, and under every question" {
  var start = App.new(1, has_gales: each(false, true))
  _ = press(each(openings()), edit start)
  for at, key in game_keys + unused_keys() {
    var state = copy start
    press_in_both(key, edit state, 100 + at)
  }
}

test "twins look the same through a whole season, up to the last of the redfish" {
  week = each("l4hjs2kuh\ry\r", "t3j5ku\ry\r")
  check_twins(each(1..=3), keys_in("sfjsfjsfjsfjsfkkkk" + week.repeat(8)), each(false, true))
}

test "twins look the same when the season is over and r is pressed" {
  var state = App.new(7, has_gales: each(false, true))
  _ = press("\ry\r".repeat(3) + each("", "\x1b"), edit state)
  expect state.season.is_over()
  press_in_both("r", edit state, 100)
  expect not state.season.is_over()
}

test "a twin has the same hauls so far, and different ones ahead" {
  var state = App.new(7)
  _ = press("\ry\r", edit state)
  var twin = twin_app(App.new(7), 8, state.season.reports)
  _ = press("\ry\r", edit twin)
  expect twin.season.reports == state.season.reports
  expect press("\ry", edit twin) != press("\ry", edit state)
}

test "a twin has the gales announced so far, and different ones ahead" {
  var state = App.new(7, has_gales: true)
  var twin = twin_app(state, 8, [])
  expect twin.season.gale() == state.season.gale()
  _ = press("\ry", edit state)
  _ = press("\ry", edit twin)
  expect twin.season.gale() != state.season.gale()
}
