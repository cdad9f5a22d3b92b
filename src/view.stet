// What the screen shows, and what each key does.
import extra/term_ui as ui
import extra/tui { Frame, Key }
import ./app { App }
import ./fishery { Ground, Net }
import ./look { faint, strong }
import ./plan_table

const columns = 80
const rows = 24

// This runs again after every key, so the state may only change inside a handler.
pub fn show(edit state: App) {
  ui.canvas((edit screen) => draw_centered(edit screen, state))
  handle_planning_keys(edit state)
  if ui.is_pressed(:char('q')) { ui.quit() }
}

fn handle_planning_keys(edit state: App) {
  if is_either_pressed(:left, 'h') { state.move_by(-1, 0) }
  if is_either_pressed(:right, 'l') { state.move_by(1, 0) }
  if is_either_pressed(:up, 'k') { state.move_by(0, -1) }
  if is_either_pressed(:down, 'j') { state.move_by(0, 1) }

  for ground in Ground.all {
    if ui.is_pressed(:char(Char(u8('1' + Int(ground))))) { state.choose_ground(ground) }
  }

  for net in Net.all {
    if ui.is_pressed(:char(net.key)) { state.choose_net(net) }
  }

  if ui.is_pressed(:char('p')) { state.choose_ground(none) }
  if ui.is_pressed(:char('f')) { state.fill_row() }
}

fn is_either_pressed(key: Key, letter: Char) -> Bool {
  ui.is_pressed(key) or ui.is_pressed(:char(letter))
}

fn draw_centered(edit screen: Frame, state: App) {
  if screen.columns < columns or screen.rows < rows {
    return screen.put(0, 0, "Enlarge to {columns} by {rows}, or press q.", strong)
  }

  var page = Frame.new((columns, rows))
  draw_planner(edit page, state)
  screen.put_frame((screen.columns - columns) / 2, (screen.rows - rows) / 2, page)
}

fn draw_planner(edit page: Frame, state: App) {
  page.put(1, 0, "THE FISH YOU DIDN'T WANT", strong)
  plan_table.draw(edit page, 1, state)
  page.put(1, rows - 1, "1-6 ground  g s t net  p port  f fill  q quit", faint)
}
