// What the screen shows, and what each key does.
import extra/term_ui as ui
import extra/tui { Frame, Key }
import ./allowance_panel
import ./app { App }
import ./fishery { Ground, Net }
import ./ground_panel
import ./look { caution, faint, money, money_range, plain, strong }
import ./plan_table
import ./seasons { living }

const columns = 80
const rows = 24

// This runs again after every key, so the state may only change inside a handler.
pub fn show(edit state: App) {
  ui.canvas((edit screen) => draw_centered(edit screen, state))
  handle_planning_keys(edit state)
  if ui.is_pressed(:char('q')) { ui.quit() }
}

fn handle_planning_keys(edit state: App) {
  if is_either_pressed(:left, 'h') { state.move_by(-1, 0) }
  if is_either_pressed(:right, 'l') { state.move_by(1, 0) }
  if is_either_pressed(:up, 'k') { state.move_by(0, -1) }
  if is_either_pressed(:down, 'j') { state.move_by(0, 1) }

  for ground in Ground.all {
    if ui.is_pressed(:char(Char(u8('1' + Int(ground))))) { state.choose_ground(ground) }
  }

  for net in Net.all {
    if ui.is_pressed(:char(net.key)) { state.choose_net(net) }
  }

  if ui.is_pressed(:char('p')) { state.choose_ground(none) }
  if ui.is_pressed(:char('f')) { state.fill_row() }
  if ui.is_pressed(:enter) { state.play_week() }
}

fn is_either_pressed(key: Key, letter: Char) -> Bool {
  ui.is_pressed(key) or ui.is_pressed(:char(letter))
}

fn draw_centered(edit screen: Frame, state: App) {
  if screen.columns < columns or screen.rows < rows {
    return screen.put(0, 0, "Enlarge to {columns} by {rows}, or press q.", strong)
  }

  var page = Frame.new((columns, rows))
  draw_planner(edit page, state)
  screen.put_frame((screen.columns - columns) / 2, (screen.rows - rows) / 2, page)
}

fn draw_planner(edit page: Frame, state: App) {
  page.put(0, 0, "THE FISH YOU DIDN'T WANT", strong)
  draw_score(edit page, 1, state)
  plan_table.draw(edit page, 2, state)
  allowance_panel.draw(edit page, 9, state)
  ground_panel.draw(edit page, 14, state)
  if state.refusal is some(refusal) { page.put(0, rows - 2, refusal.message, caution) }
  page.put(0, rows - 1, "1-6 ground  g s t net  p port  f fill  Enter sail  q quit", faint)
}

fn draw_score(edit page: Frame, row: Int, state: App) {
  score = state.outlook.range_of(books => books.score())
  odds = state.outlook.odds_of(books => books.score() >= living)
  page.put(0, row, "The poorest boat is heading for ", plain)
  page.append(money_range(score.low, score.high), strong)
  page.append(". Odds that all make {money(living)}: ", plain)
  page.append("{odds}%", look.risk_style(100 - odds))
}
