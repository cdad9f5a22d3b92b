// Draws a week that has been played: the hauls, and what the fleet learned from them.
import extra/tui { Frame, Style }
import ./catch_columns
import ./charts { Chart }
import ./fishery { Boat, Ground, Species, Week, boat_count }
import ./hauls { Haul }
import ./look { danger, faint, plain, put_right, stormy, strong }
import ./seas { Bounds, stock_bounds }
import ./seasons { Report }

// `draw_panel` has a title, the columns' headings and the boats.
pub const panel_height = 2 + boat_count

const trip_column = 9
const days_edge = 80

const first_gauge_column = 15
const gauge_width = 14
const gauge_gap = 3

// The page that follows a week's fishing. `chart` is what the fleet knows now.
pub fn draw_page(week: Week, report: Report, chart: Chart) -> Frame {
  var page = Frame.new((look.columns, look.rows))
  put_headings(edit page, 0, week, report)
  for boat in Boat.all {
    row = 2 + 2 * Int(boat)
    put_boat(edit page, row, boat, report.haul_of(boat))
    if report.haul_of(boat) is some(haul) and haul.days > 0 {
      page.put(trip_column, row + 1, "{haul.trip.possible_days()}-day forecast", faint)
      catch_columns.put_forecast(edit page, row + 1, report.chart_before, haul.trip, faint)
    }
  }

  draw_estimates(edit page, 12, report.chart_before, chart)
  page.put(0, 21, closure_news(report), danger)
  look.put_keys(edit page, [("Enter", "go on")])
  page
}

// The hauls alone, for looking back from the planner.
pub fn draw_panel(edit frame: Frame, top: Int, week: Week, report: Report) {
  put_headings(edit frame, top, week, report)
  for boat in Boat.all {
    put_boat(edit frame, top + 2 + Int(boat), boat, report.haul_of(boat))
  }
}

fn put_headings(edit frame: Frame, top: Int, week: Week, report: Report) {
  look.put_rule(edit frame, top, "The haul of week {week + 1}")
  if report.gale is some(gale) {
    put_right(edit frame, days_edge, top, " {gale.title()}", stormy)
  }

  catch_columns.put_headings(edit frame, top + 1)
  put_right(edit frame, days_edge, top + 1, "Days", faint)
}

fn put_boat(edit frame: Frame, row: Int, boat: Boat, outcome: Haul?) {
  frame.put(0, row, boat.title, strong)
  haul = outcome else return frame.put(trip_column, row, "stayed in port", faint)

  trip = haul.trip
  frame.put(trip_column, row, "{trip.ground.title} {trip.net.key}", look.ground_style(trip.ground))
  if trip.possible_days() == 0 {
    return frame.append("  was stormbound, so the boat lay in port", stormy)
  }

  if haul.days == 0 {
    return frame.append("  was closed, so the boat lay in port", danger)
  }

  catch_columns.put_haul(edit frame, row, haul)
  days_style = if haul.is_cut_short() { danger } else { plain }
  put_right(edit frame, days_edge, row, "{haul.days}", days_style)
}

fn draw_estimates(edit frame: Frame, top: Int, before: Chart, after: Chart) {
  look.put_rule(edit frame, top, "The stocks, from poor to rich")
  put_right(edit frame, days_edge, top, " █ still possible  ░ just ruled out", faint)
  for ground in Ground.all {
    frame.put(0, top + 2 + Int(ground), ground.title, look.ground_style(ground))
  }

  for species in Species.all {
    column = first_gauge_column + Int(species) * (gauge_width + gauge_gap)
    frame.put(column, top + 1, species.title, faint)
    for ground in Ground.all.filter(each => each.holds(species)) {
      (was, now) = (before.stock(ground, species), after.stock(ground, species))
      style = Style { ..look.ground_style(ground), dim: was == now }
      frame.put(column, top + 2 + Int(ground), gauge(stock_bounds(species), was, now), style)
    }
  }
}

// Shows where the bounds were and are now, on a scale of all the stocks that there could have been.
fn gauge(scale: Bounds, was: Bounds, now: Bounds) -> Text {
  var text = ""
  for cell in 0..gauge_width {
    text.add(
      if covers(now, scale, cell) { "█" } else if covers(was, scale, cell) { "░" } else { "·" }
    )
  }

  text
}

fn covers(bounds: Bounds, scale: Bounds, cell: Int) -> Bool {
  cell_of(bounds.low, scale) <= cell <= cell_of(bounds.high, scale)
}

fn cell_of(stock: Int, scale: Bounds) -> Int {
  (stock - scale.low) * gauge_width / (scale.high - scale.low + 1)
}

// This is empty unless an allowance ran out during the week.
fn closure_news(report: Report) -> Text {
  gone = Species.all.filter(species => report.used_up(species)).map(species => species.name)
  if gone.is_empty() { return "" }

  closed = Ground.all.count(ground => not report.books_after.is_open(ground))
  grounds = if closed == Ground.all.size {
    "Every ground is"
  } else {
    "{closed} of the grounds are"
  }

  "No {gone.join(" or ")} allowance is left. {grounds} closed."
}

test "a gauge shows what's possible, what was just ruled out, and what was ruled out before" {
  scale = Bounds { low: 20, high: 180 }
  expect gauge(scale, scale, scale) == "██████████████"
  expect gauge(scale, Bounds { low: 50, high: 150 }, Bounds { low: 70, high: 100 })
    == "··░░███░░░░░··"
  expect gauge(scale, scale, Bounds { low: 180, high: 180 }) == "░░░░░░░░░░░░░█"
}
