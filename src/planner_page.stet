// Draws the main page: the score, the plan, the allowances and the grounds.
import extra/tui { Frame }
import ./allowance_panel
import ./app { App }
import ./ground_panel
import ./haul_report
import ./look { caution, columns, faint, money, money_range, plain, rows, strong }
import ./plan_table
import ./seasons { living }

// With this many rows, there's room for a blank one between the sections.
pub const roomy_rows = rows + 4

const keys: [(Str, Str)] = [
  ("1-6", "ground"),
  ("g s t", "net"),
  ("p", "port"),
  ("f", "fill"),
  ("u", "undo"),
  ("Enter", "sail"),
  ("?", "help"),
  ("q", "quit"),
]

pub fn draw(state: App, is_roomy: Bool) -> Frame {
  gap = if is_roomy { 1 } else { 0 }
  var page = Frame.new((columns, rows + 4 * gap))
  page.put(0, 0, "THE FISH YOU DIDN'T WANT", strong)
  look.put_right(edit page, columns, 0, state.season.title(), faint)
  draw_score(edit page, 1, state)
  plan_table.draw(edit page, 2 + gap, state)
  allowance_panel.draw(edit page, 9 + 2 * gap, state)
  if state.season.reports.get(state.week) is some(report) {
    haul_report.draw_panel(edit page, 14 + 3 * gap, state.week, report)
    draw_gale(edit page, 21 + 3 * gap, state)  // The hauls' heading has their own week's gale.
  } else {
    ground_panel.draw(edit page, 14 + 3 * gap, state)
    draw_gale(edit page, 14 + 3 * gap, state)
  }

  draw_advice(edit page, page.rows - 2, state)
  look.put_keys(edit page, keys)
  page
}

fn draw_score(edit page: Frame, row: Int, state: App) {
  if state.season.is_over() {
    return page.put(0, row, "The poorest boat earned {money(state.season.books.score())}.", plain)
  }

  score = state.outlook.range_of(books => books.score())
  odds = state.outlook.odds_of(books => books.score() >= living)
  page.put(0, row, "The poorest boat is heading for ", plain)
  page.append(money_range(score.low, score.high), strong)
  page.append(". Odds that all make {money(living)}: ", plain)
  page.append("{odds}%", look.risk_style(100 - odds))
}

// The gale has its week in brackets, since another week may be selected.
fn draw_gale(edit page: Frame, row: Int, state: App) {
  (some(week), some(gale)) = (state.season.next_week(), state.season.announced_gale()) else return
  look.put_right(edit page, columns, row, " [{week + 1}] {gale.title()}", look.stormy)
}

fn draw_advice(edit page: Frame, row: Int, state: App) {
  if not state.message.is_empty() { return page.put(0, row, state.message, caution) }
  if state.season.is_over() {
    advice = "The season is over. Enter shows the result, and r plays it again."
    return page.put(0, row, advice, plain)
  }

  if state.season.is_played(state.week) { return }

  risk = state.outlook.odds_of_closure(state.week, state.boat)
  if risk >= look.notable_risk {
    page.put(0, row, "Odds that a closure cuts this trip short: {risk}%.", look.risk_style(risk))
  } else {
    page.put(0, row, "Worth is kroner earned per kg of redfish.", faint)
  }

  // Either of those leaves room for the longest target.
  needed = state.season.needed_worth() else return
  target = if needed == 0 {
    "Every crew has its living."
  } else {
    "The fleet must average {needed}."
  }

  page.append(" {target}", faint)
}
