// Draws the main page: the score, the plan, the allowances and the grounds.
import extra/tui { Frame }
import ./allowance_panel
import ./app { App }
import ./ground_panel
import ./haul_report
import ./look { caution, columns, faint, money, money_range, plain, rows, strong }
import ./plan_table
import ./seasons { living }

// With this many rows, there's room for a blank one between the sections.
pub const roomy_rows = rows + 4

// The title, and the score.
const heading_height = 2

const keys: [(Str, Str)] = [
  ("1-6", "ground"),
  ("g s t", "net"),
  ("p", "port"),
  ("f", "fill"),
  ("u", "undo"),
  ("Enter", "sail"),
  ("?", "help"),
  ("q", "quit"),
]

pub fn draw(state: App, is_roomy: Bool) -> Frame {
  gap = if is_roomy { 1 } else { 0 }
  table_top = heading_height + gap
  allowances_top = table_top + plan_table.height + gap
  week_top = allowances_top + allowance_panel.height + gap
  advice_row = week_top + ground_panel.height + gap

  var page = Frame.new((columns, if is_roomy { roomy_rows } else { rows }))
  draw_heading(edit page, state)
  plan_table.draw(edit page, table_top, state)
  allowance_panel.draw(edit page, allowances_top, state)
  draw_selected_week(edit page, week_top, state)
  draw_advice(edit page, advice_row, state)
  look.put_keys(edit page, keys)
  page
}

fn draw_heading(edit page: Frame, state: App) {
  page.put(0, 0, "THE FISH YOU DIDN'T WANT", strong)
  look.put_right(edit page, columns, 0, state.season.title(), faint)
  draw_score(edit page, 1, state)
}

fn draw_score(edit page: Frame, row: Int, state: App) {
  if state.season.is_over() {
    return page.put(0, row, "The poorest boat earned {money(state.season.books.score())}.", plain)
  }

  score = state.outlook.range_of(books => books.score())
  odds = state.outlook.odds_of(books => books.score() >= living)
  page.put(0, row, "The poorest boat is heading for ", plain)
  page.append(money_range(score.low, score.high), strong)
  page.append(". Odds that all make {money(living)}: ", plain)
  page.append("{odds}%", look.risk_style(100 - odds))
}

// A week that has been played has its hauls, and any other has the list of grounds.
fn draw_selected_week(edit page: Frame, top: Int, state: App) {
  gale_row = if state.season.reports.get(state.week) is some(report) {
    haul_report.draw_panel(edit page, top, state.week, report)
    top + haul_report.panel_height  // The hauls' heading has their own week's gale.
  } else {
    ground_panel.draw(edit page, top, state)
    top
  }

  draw_gale(edit page, gale_row, state)
}

// The gale has its week in brackets, since another week may be selected.
fn draw_gale(edit page: Frame, row: Int, state: App) {
  (some(week), some(gale)) = (state.season.next_week(), state.season.announced_gale()) else return
  look.put_right(edit page, columns, row, " [{week + 1}] {gale.title()}", look.stormy)
}

fn draw_advice(edit page: Frame, row: Int, state: App) {
  if not state.message.is_empty() { return page.put(0, row, state.message, caution) }
  if state.season.is_over() {
    advice = "The season is over. Enter shows the result, and r plays it again."
    return page.put(0, row, advice, plain)
  }

  if state.season.is_played(state.week) { return }

  risk = state.outlook.odds_of_closure(state.week, state.boat)
  if risk >= look.notable_risk {
    page.put(0, row, "Odds that a closure cuts this trip short: {risk}%.", look.risk_style(risk))
  } else {
    page.put(0, row, "Worth is kroner earned per kg of redfish.", faint)
  }

  // Either of those leaves room for the longest target.
  needed = state.season.needed_worth() else return
  target = if needed == 0 {
    "Every crew has its living."
  } else {
    "The fleet must average {needed}."
  }

  page.append(" {target}", faint)
}
