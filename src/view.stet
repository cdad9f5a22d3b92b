// What the screen shows, and what each key does.
import extra/term_ui as ui
import extra/tui { Frame, Key }
import ./app { App }
import ./fishery { Boat, Ground, Net, Week }
import ./haul_report
import ./help_page
import ./look { columns, rows, strong }
import ./planner_page
import ./result_page
import ./seas { Sea }
import ./seasons { Season, SeasonNumber }

// A dialog's usual width, and how much of that its border and padding take.
const dialog_width = 50
const dialog_margins = 4

// This runs again after every key, so the state may only change inside a handler.
pub fn show(edit state: App) {
  // No key takes back a played week, or starts another season, until this one is over.
  claim (old state).season.is_over() or state.season.continues((old state).season)

  // Until then, only undoing or sailing costs the player a step of undo, and the selection stays
  // where it is unless the player moves it or sails.
  claim (old state).season.is_over()
    or state.keeps_undo_of(old state)
    or App.undo called
    or App.sail called
  claim (old state).season.is_over()
    or (state.boat == (old state).boat and state.week == (old state).week)
    or App.move_by called
    or App.sail called

  // A go's score is kept when it ends. No key adds one at any other time, or changes or drops one.
  claim state.has_scores_after(old state)

  // No week is played unless the player was being asked to sail, and answers y.
  claim before Season.play_week {
    (old state).question is some(:sail(_)) and last ui.is_pressed(:char('y')) returned true
  }

  // Every week that's played is kept, so none is tried out on a copy of the season.
  claim (old state).season.is_over()
    or Season.play_week.calls.size == state.season.reports.size - (old state).season.reports.size

  ui.with_size((width, height) => {
    if width < columns or height < rows {
      ui.text("Enlarge to {columns} by {rows}, or press q.", style: strong)
    } else {
      ui.canvas((edit screen) => draw_centered(edit screen, state))
      if state.question is some(:sail(week)) {
        sail_dialog(edit state, week)
      } else {
        handle_page_keys(edit state)
      }
    }
  })

  handle_quit_key(edit state)
  if state.question is some(:quit) { quit_dialog(edit state) }
}

fn handle_quit_key(edit state: App) {
  if ui.is_pressed(:char('q')) {
    if state.has_season_to_lose() { state.ask_to_quit() } else { ui.quit() }
  }
}

fn handle_page_keys(edit state: App) {
  claim (old state).season.is_over() or state.season.continues((old state).season)
  claim state.has_scores_after(old state)

  match state.page {
    :planner => {
      handle_again_key(edit state)
      handle_planning_keys(edit state)
    }
    :haul(_) | :help => if is_page_closed() { state.close_page() }
    :result => {
      handle_again_key(edit state)
      if ui.is_pressed(:escape) { state.close_page() }
      if ui.is_pressed(:char('n')) { state = state.new_season(random_season_number()) }
    }
  }
}

fn handle_again_key(edit state: App) {
  claim (old state).season.is_over() or state.differs_only_in_notice(old state)

  // It never costs the player an order or a score.
  claim state.season.plan == (old state).season.plan and state.scores == (old state).scores

  if not ui.is_pressed(:char('r')) { return }
  if state.season.is_over() {
    state = state.again()
  } else {
    state.refuse("You can play this season again once it's over.")
  }
}

fn sail_dialog(edit state: App, week: Week) {
  proved require state.question == :sail(week)

  claim state.season.continues((old state).season)
  claim state.has_scores_after(old state)

  // The dialog grows wider rather than taller, so that it doesn't cover the gale's name.
  warning = gale_warning(state.season, week)
  width = max(dialog_width, warning.char_count() + dialog_margins)
  ui.dialog("sail", "Sail week {week + 1}?", width: :fixed(width), () => {
    if not warning.is_empty() { ui.text(warning, style: look.stormy) }
    ui.text("That can't be undone.")
    if ui.is_pressed(:char('y'), help: "sail") { state.sail() }
    if ui.is_pressed(:char('n'), help: "keep planning") or ui.is_pressed(:escape) {
      state.drop_question()
    }

    handle_quit_key(edit state)  // A dialog hides the keys outside it.
    ui.key_help()
  })
}

// This is empty if the gale will hold no boat.
fn gale_warning(season: Season, week: Week) -> Text {
  var names = Boat.all.filter(boat => season.will_hold(week, boat)).map(boat => boat.title)
  last = names.pop() else return ""
  others = if names.is_empty() { "" } else { "{names.join(", ")} and " }
  "The gale will hold {others}{last}."
}

fn quit_dialog(edit state: App) {
  ui.dialog("quit", "Give up this season?", () => {
    ui.text("It won't be saved.")
    if ui.is_pressed(:char('y'), help: "quit") { ui.quit() }
    if ui.is_pressed(:char('n'), help: "keep playing") or ui.is_pressed(:escape) {
      state.drop_question()
    }

    ui.key_help()
  })
}

// The numbers are kept short, so that one is easy to pass on.
pub fn random_season_number() -> SeasonNumber { 1 + Random.below(99_999) }

fn handle_planning_keys(edit state: App) {
  claim state.season.continues((old state).season)

  if is_either_pressed(:left, 'h') { state.move_by(-1, 0) }
  if is_either_pressed(:right, 'l') { state.move_by(1, 0) }
  if is_either_pressed(:up, 'k') { state.move_by(0, -1) }
  if is_either_pressed(:down, 'j') { state.move_by(0, 1) }

  for ground in Ground.all {
    if ui.is_pressed(:char(Char(u8('1' + Int(ground))))) { state.choose_ground(ground) }
  }

  for net in Net.all {
    if ui.is_pressed(:char(net.key)) { state.choose_net(net) }
  }

  if ui.is_pressed(:char('p')) { state.choose_ground(none) }
  if ui.is_pressed(:char('f')) { state.fill_row() }
  if ui.is_pressed(:char('u')) { state.undo() }
  if ui.is_pressed(:char('?')) { state.open_help() }
  if ui.is_pressed(:enter) { state.ask_to_sail() }
}

fn is_page_closed() -> Bool { is_either_pressed(:enter, ' ') or ui.is_pressed(:escape) }

fn is_either_pressed(key: Key, letter: Char) -> Bool {
  ui.is_pressed(key) or ui.is_pressed(:char(letter))
}

fn draw_centered(edit screen: Frame, state: App) {
  // No page looks into any sea, so none can peek at the real one by playing a copy of the season.
  claim Sea.stock never called and Sea.luck never called

  page = match state.page {
    :planner => planner_page.draw(state, is_roomy: screen.rows >= planner_page.roomy_rows)
    :haul(week) => haul_report.draw_page(week, state.season.reports[week], state.season.chart)
    :help => help_page.draw()
    :result => result_page.draw(state.season)
  }

  screen.put_frame((screen.columns - page.columns) / 2, (screen.rows - page.rows) / 2, page)
}
