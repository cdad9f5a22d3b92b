// What each key does on each page. The keys that answer a question are in dialogs.stet.
import extra/term_ui as ui
import extra/tui { Key }
import ./app { App }
import ./fishery { Ground, Net }
import ./seasons { random_season_number }

pub fn handle_quit_key(edit state: App) {
  if ui.is_pressed(:char('q')) {
    if state.has_season_to_lose() { state.ask_to_quit() } else { ui.quit() }
  }
}

pub fn handle_page_keys(edit state: App) {
  // `view.show` claims this too. Its proof relies on this one, to avoid a search through every key.
  claim (old state).season.is_over() or state.season.continues((old state).season)

  match state.page {
    :planner => {
      handle_again_key(edit state)
      handle_planning_keys(edit state)
    }
    :haul(_) | :help => if is_page_closed() { state.close_page() }
    :result => {
      handle_again_key(edit state)
      if ui.is_pressed(:escape) { state.close_page() }
      if ui.is_pressed(:char('n')) { state = state.new_season(random_season_number()) }
    }
  }
}

fn handle_again_key(edit state: App) {
  // Until the season is over, r is only refused.
  claim (old state).season.is_over() or state.differs_only_in_message(old state)

  // It never costs the player an order or a score.
  claim state.season.plan == (old state).season.plan and state.scores == (old state).scores

  if not ui.is_pressed(:char('r')) { return }
  if state.season.is_over() {
    state = state.again()
  } else {
    state.refuse("You can play this season again once it's over.")
  }
}

fn handle_planning_keys(edit state: App) {
  // Unlike r and n, these keys keep the season even once it's over.
  claim state.season.continues((old state).season)

  if is_either_pressed(:left, 'h') { state.move_by(-1, 0) }
  if is_either_pressed(:right, 'l') { state.move_by(1, 0) }
  if is_either_pressed(:up, 'k') { state.move_by(0, -1) }
  if is_either_pressed(:down, 'j') { state.move_by(0, 1) }

  for ground in Ground.all {
    if ui.is_pressed(:char(Char(u8('1' + Int(ground))))) { state.choose_ground(ground) }
  }

  for net in Net.all {
    if ui.is_pressed(:char(net.key)) { state.choose_net(net) }
  }

  if ui.is_pressed(:char('p')) { state.choose_ground(none) }
  if ui.is_pressed(:char('f')) { state.fill_row() }
  if ui.is_pressed(:char('u')) { state.undo() }
  if ui.is_pressed(:char('?')) { state.open_help() }
  if ui.is_pressed(:enter) { state.ask_to_sail() }
}

fn is_page_closed() -> Bool { is_either_pressed(:enter, ' ') or ui.is_pressed(:escape) }

fn is_either_pressed(key: Key, letter: Char) -> Bool {
  ui.is_pressed(key) or ui.is_pressed(:char(letter))
}
