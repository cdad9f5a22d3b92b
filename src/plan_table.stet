// Draws the table of boats by week.
import extra/tui { Frame, Style }
import ./app { App }
import ./fishery { Boat, Week, week_count }
import ./look { faint, plain }

const first_week_column = 10
const week_width = 6

pub fn draw(edit frame: Frame, top: Int, state: App) {
  frame.put(1, top, "Week", faint)
  for week in 0..week_count { frame.put(column_of(week) + 2, top, "{week + 1}", faint) }

  for boat in Boat.all {
    row = top + 1 + Int(boat)
    frame.put(1, row, boat.title, Style { bold: boat == state.boat })
    for week in 0..week_count { draw_cell(edit frame, row, state, week, boat) }
  }
}

fn column_of(week: Week) -> Int { first_week_column + week * week_width }

fn draw_cell(edit frame: Frame, row: Int, state: App, week: Week, boat: Boat) {
  order = state.plan.order(week, boat)
  (text, style) = if order.ground is some(ground) {
    ("{ground.short_title} {order.net.key}", look.ground_style(ground))
  } else {
    ("port ", plain)
  }

  is_selected = week == state.week and boat == state.boat
  frame.put(column_of(week), row, text, Style { ..style, reverse: is_selected })
}
