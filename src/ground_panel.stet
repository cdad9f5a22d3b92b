// Draws what the selected boat could catch on each ground, in the selected week and with its net.
import extra/tui { Frame, Style }
import ./app { App }
import ./catch_columns { Layout }
import ./fishery { Ground, ground_count }
import ./gales { Gale }
import ./look { caution, danger, faint, good, plain, put_right, stormy, strong }
import ./trips { Trip }

// A title, the columns' headings and the grounds.
pub const height = 2 + ground_count

const neighbors_column = 16
const run_column = 19
const days_column = 25
const worth_edge = 79

pub fn draw(edit frame: Frame, top: Int, state: App) {
  net = state.selected_order().net
  look.put_rule(edit frame, top, "{state.boat.title} in week {state.week + 1}, with a {net.title}")
  frame.put(3, top + 1, "Ground", faint)
  frame.put(run_column + 1, top + 1, "Run", faint)

  // Later weeks' gales are secret, so those weeks are shown as calm.
  gale = if state.season.next_week() == state.week { state.season.announced_gale() } else { none }
  if gale is not none { frame.put(days_column - 1, top + 1, "Days", faint) }
  catch_columns.put_headings(edit frame, top + 1, layout_for(gale))
  put_right(edit frame, worth_edge, top + 1, "Worth", faint)
  for ground in Ground.all {
    draw_ground(edit frame, top + 2 + Int(ground), state, ground, gale)
  }
}

// A gale adds a column of days.
fn layout_for(gale: Gale?) -> Layout {
  if gale is none { :usual } else { :after_days }
}

fn draw_ground(edit frame: Frame, row: Int, state: App, ground: Ground, gale: Gale?) {
  season = state.season
  is_chosen = state.selected_order().ground == ground
  title_style = Style { ..look.ground_style(ground), bold: is_chosen }
  frame.put(0, row, if is_chosen { ">" } else { " " }, strong)
  frame.append("{Int(ground) + 1} {ground.title}", title_style)

  if season.books.closed_by(ground) is some(species) {
    return frame.put(run_column, row, "Closed: no {species.name} allowance is left", danger)
  }

  trip = trips.considered(season.plan, state.week, state.boat, ground, gale)
  if trip.neighbors > 0 {
    frame.put(neighbors_column, row, "+{trip.neighbors}", caution)
  }

  frame.put(run_column, row, "{trip.run()}%".pad_start(4) + trend(trip), plain)
  if gale is not none {
    days_style = if trip.days_held > 0 { stormy } else { plain }
    frame.put(days_column, row, "{trip.possible_days()}", days_style)
  }

  if trip.possible_days() == 0 { return frame.append(" Stormbound all week", stormy) }
  style = Style { bold: is_chosen }
  catch_columns.put_forecast(edit frame, row, season.chart, trip, style, layout_for(gale))

  worth = season.chart.worth(trip)
  is_enough = season.needed_worth() is some(needed) and worth >= needed
  put_right(edit frame, worth_edge, row, "{worth}", if is_enough { good } else { caution })
  if not season.has_fished(ground) { frame.append("?", faint) }
}

fn trend(trip: Trip) -> Str {
  if trip.week == trip.ground.best_week { return "*" }
  if trip.week < trip.ground.best_week { "↑" } else { "↓" }
}
