// Plays the game with no terminal. Every test that presses a key or reads the screen does it here.
import extra/term_ui as ui
import extra/tui { Frame, Run }
import ./app { App, app_showing }
import ./seasons { Season, SeasonNumber }
import ./view

pub const up = "\x1b[A"
pub const down = "\x1b[B"
pub const right = "\x1b[C"
pub const left = "\x1b[D"
pub const enter = "\r"

// This has to come last in one `press`, or it would be read with the next key as Alt.
pub const escape = "\x1b"

// This plays a week, and leaves its report open.
pub const sail = "\ry"

// This plays a week, and closes its report. On the result, it does nothing.
pub const play = "\ry\r"

// This gives every boat a seine on its home ground, and selects Terna again. In season 1, that
// leaves the redfish for the last weeks.
pub const seine_everywhere = "sfjsfjsfjsfjsfkkkk"

// A running game, which starts on a terminal of 80 by 24.
pub type Game { pub readonly state: App, session: ui.Session }

// A new season, with the table open.
pub fn Game.new(number: SeasonNumber, has_gales: Bool = false) -> Game {
  Game.of(App.new(number, has_gales))
}

// The table of a season that may be under way, with Terna's next week selected.
pub fn Game.in_season(season: Season) -> Game {
  Game.of(app_showing(season, :planner, week: season.reports.size))
}

pub fn Game.of(take state: App) -> Game { Game { state, session: ui.Session.new((80, 24)) } }

pub fn Game.screen(edit self) -> Screen {
  edit state = @state
  frame = @session.render((edit provider) => with ui.View = edit provider { view.show(edit state) })
  Screen { frame }
}

// Types the keys, and returns the screen after the last.
pub fn Game.press(edit self, keys: Str) -> Screen {
  @session.send_keys(keys)
  @screen()
}

pub fn Game.resize(edit self, columns: Int, rows: Int) -> Screen {
  @session.resize((columns, rows))
  @screen()
}

pub fn Game.has_quit(self) -> Bool { @session.has_quit() }

pub type Screen { frame: Frame }

pub fn Screen.text(self) -> Text { @frame.text() }

// Each row's text, with its colors. The first row is 0.
pub fn Screen.runs(self) -> List<List<Run>> { @frame.runs() }

pub fn Screen.rows(self) -> List<Text> { @text().lines().map(line => copy line) }

// The row above the planner's keys, which has the target or a message.
pub fn Screen.advice(self) -> Text { @rows()[@frame.rows - 2] }
