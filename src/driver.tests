// Plays the game with no terminal. Every test that presses a key or reads the screen does it here.
import extra/term_ui as ui
import extra/tui { Frame, Run }
import ./app { App, app_showing }
import ./fishery { Week }
import ./seasons { Season, SeasonNumber }
import ./view

pub const up = "\x1b[A"
pub const down = "\x1b[B"
pub const right = "\x1b[C"
pub const left = "\x1b[D"
pub const enter = "\r"

// This has to come last in one `press`, or it would be read with the next key as Alt.
pub const escape = "\x1b"

// This plays a week, and leaves its report open.
pub const sail = "\ry"

// This plays a week, and closes its report. On the result, it does nothing.
pub const play = "\ry\r"

// This gives every boat a seine on its home ground, and selects Terna again. In season 1, that
// leaves the redfish for the last weeks.
pub const seine_everywhere = "sfjsfjsfjsfjsfkkkk"

// In season 1, this uses up the haddock in week 7, with redfish to spare.
pub const chase_haddock = "5sfj4sfj5sfj3sfj6sfkkkk"

// A running game, which starts on a terminal of 80 by 24.
pub type Game { pub readonly state: App, session: ui.Session }

// A new season, with the table open.
pub fn Game.new(number: SeasonNumber, has_gales: Bool = false) -> Game {
  Game.of(App.new(number, has_gales))
}

// The table of a season that may be under way, with Terna's next week selected.
pub fn Game.in_season(season: Season) -> Game {
  Game.of(app_showing(season, :planner, week: season.reports.size))
}

pub fn Game.of(take state: App) -> Game { Game { state, session: ui.Session.new((80, 24)) } }

pub fn Game.screen(edit self) -> Screen {
  edit state = @state
  frame = @session.render((edit provider) => with ui.View = edit provider { view.show(edit state) })
  Screen { frame, has_quit: @session.has_quit() }
}

// Types the keys, and returns the screen after the last.
pub fn Game.press(edit self, keys: Str) -> Screen {
  @session.send_keys(keys)
  @screen()
}

// Presses one of the keys that the last screen was listening for. Any `choice` picks one.
pub fn Game.press_active_key(edit self, choice: u8) -> Screen {
  events = @session.active_events()
  @session.send_event(events[choice % events.size])
  @screen()
}

pub fn Game.resize(edit self, columns: Int, rows: Int) -> Screen {
  @session.resize((columns, rows))
  @screen()
}

// What the terminal shows, and whether the program has ended.
pub type Screen { frame: Frame, pub readonly has_quit: Bool }

pub fn Screen.text(self) -> Text { @frame.text() }

pub fn Screen.contains(self, words: Str) -> Bool { @text().contains(words) }

// Each row's text, with its colors. The first row is 0.
pub fn Screen.runs(self) -> List<List<Run>> { @frame.runs() }

pub fn Screen.rows(self) -> List<Text> { @text().lines().map(line => copy line) }

// The row above the planner's keys, which has the target or a message.
pub fn Screen.advice(self) -> Text { @rows()[@frame.rows - 2] }

// Returns the first row that starts with `start`, with single spaces between words.
pub fn Screen.line(self, start: Str) -> Text {
  lines = @rows().map(row => row.words().list().join(" "))
  lines.first_where(line => line.starts_with(start)) else "no line starts with {start}"
}

// Returns the boat's name and its eight cells in the table, without a closure's marks.
pub fn Screen.orders(self, boat: Str) -> Text {
  row = @rows().first_where(each => each.starts_with(boat)) else ""
  var cells = ""
  for char in row.char_list()[..57] {
    if char is not '!' | '?' { cells.push_char(char) } else { cells.push(' ') }
  }

  cells.words().list().join(" ")
}

// Returns the marks of one week's cells, with a space for a cell that has none.
pub fn Screen.marks(self, week: Week) -> Text {
  @rows()[3..8].map(row => "{row.char_list()[14 + 6 * week]}").join("")
}

pub fn Screen.selected_cell(self) -> Text { copy ui.highlighted_text(@frame).trim() }
