// Draws the table of boats by week, with what each boat has earned and is projected to earn.
import extra/tui { Frame, Style }
import ./app { App }
import ./fishery { Boat, Week, boat_count, week_count }
import ./look { danger, faint, money, money_range, plain, put_right, strong }
import ./seasons { living }

// A heading, the boats and the redfish.
pub const height = 1 + boat_count + 1

const first_week_column = 9
const week_width = 6

// These are the columns' right edges.
const earned_edge = 63
const projected_edge = 74
const odds_edge = 80

pub fn draw(edit frame: Frame, top: Int, state: App) {
  draw_heading(edit frame, top, state)
  for boat in Boat.all { draw_boat(edit frame, top + 1 + Int(boat), state, boat) }
  draw_redfish(edit frame, top + 1 + Boat.all.size, state)
}

fn column_of(week: Week) -> Int { first_week_column + week * week_width }

fn draw_heading(edit frame: Frame, row: Int, state: App) {
  frame.put(0, row, "Week", faint)
  for week in 0..week_count {
    if state.season.next_week() == week {
      frame.put(column_of(week) + 1, row, "[{week + 1}]", strong)
    } else {
      frame.put(column_of(week) + 2, row, "{week + 1}", faint)
    }
  }

  put_right(edit frame, earned_edge, row, "Earned", faint)
  put_right(edit frame, projected_edge, row, "Projected", faint)
  put_right(edit frame, odds_edge, row, "Odds", faint)
}

fn draw_boat(edit frame: Frame, row: Int, state: App, boat: Boat) {
  frame.put(0, row, boat.title, Style { bold: boat == state.boat })
  for week in 0..week_count { draw_cell(edit frame, row, state, week, boat) }

  range = state.outlook.range_of(books => books.earned(boat))
  odds = state.outlook.odds_of(books => books.earned(boat) >= living)
  put_right(edit frame, earned_edge, row, money(state.season.books.earned(boat)), plain)
  put_right(edit frame, projected_edge, row, money_range(range.low, range.high), plain)
  put_right(edit frame, odds_edge, row, "{odds}%", look.risk_style(100 - odds))
}

fn draw_cell(edit frame: Frame, row: Int, state: App, week: Week, boat: Boat) {
  order = state.season.plan.order(week, boat)
  (text, style) = if order.ground is some(ground) {
    ("{ground.short_title} {order.net.key}", look.ground_style(ground))
  } else {
    ("port ", plain)
  }

  is_selected = week == state.week and boat == state.boat
  is_played = state.season.is_played(week)
  frame.put(column_of(week), row, text, Style { ..style, reverse: is_selected, dim: is_played })

  risk = closure_risk(state, week, boat)
  if risk >= look.notable_risk {
    frame.append(if risk >= look.likely_risk { "!" } else { "?" }, look.risk_style(risk))
  } else if state.season.will_hold(week, boat) {
    frame.append("~", look.stormy)
  }
}

// In a week that has been played, a closure either happened or didn't.
fn closure_risk(state: App, week: Week, boat: Boat) -> Int {
  report = state.season.reports.get(week) else return state.outlook.odds_of_closure(week, boat)
  if report.haul_of(boat) is some(haul) and haul.is_cut_short() { 100 } else { 0 }
}

// Shows the allowance running down, week by week, in a middling season.
fn draw_redfish(edit frame: Frame, row: Int, state: App) {
  frame.put(0, row, "Redfish", faint)
  for week in 0..week_count {
    left = if state.season.reports.get(week) is some(report) {
      report.books_after.left(:redfish)
    } else {
      state.outlook.redfish_left(week).middle
    }

    (text, style) = if left > 0 { ("{left}", faint) } else { ("gone", danger) }
    put_right(edit frame, column_of(week) + week_width - 1, row, text, style)
  }

  frame.put(column_of(week_count - 1) + week_width, row, "kg left after the week", faint)
}
