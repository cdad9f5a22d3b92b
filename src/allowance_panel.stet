// Draws how much of each allowance is gone, and how much the plan is projected to take.
import extra/tui { Frame }
import ./app { App }
import ./fishery { Species, species_count }
import ./look { danger, faint, plain, put_right, weight, weight_range }

// A title, and the species.
pub const height = 1 + species_count

const bar_column = 9
const bar_width = 28

// These are the columns' right edges.
const caught_edge = 56
const projected_edge = 71
const odds_edge = 80

pub fn draw(edit frame: Frame, top: Int, state: App) {
  look.put_rule(edit frame, top, "Allowances")
  put_right(edit frame, caught_edge + 1, top, " Caught ", faint)
  put_right(edit frame, projected_edge + 1, top, " Projected ", faint)
  put_right(edit frame, odds_edge, top, "Runs out", faint)
  for species in Species.all {
    draw_species(edit frame, top + 1 + Int(species), state, species)
  }
}

fn draw_species(edit frame: Frame, row: Int, state: App, species: Species) {
  books = state.season.books
  caught = books.caught(species)
  range = state.outlook.range_of(future => future.caught(species))
  risk = state.outlook.odds_of(future => future.is_used_up(species))

  frame.put(0, row, species.title, plain)
  shades = bar(caught, range.low, range.high, species.allowance)
  frame.put(bar_column, row, shades, look.risk_style(risk))

  used = "{look.amount(species, caught)} of {weight(species, species.allowance)}"
  put_right(edit frame, caught_edge, row, used, plain)
  put_right(edit frame, projected_edge, row, weight_range(species, range.low, range.high), plain)
  if books.is_used_up(species) {
    put_right(edit frame, odds_edge, row, "gone", danger)
  } else {
    put_right(edit frame, odds_edge, row, "{risk}%", look.risk_style(risk))
  }
}

// The shades fade from what's caught, through what's likely and what's possible, to what's spare.
fn bar(caught: Int, low: Int, high: Int, allowance: Int) -> Text {
  var text = ""
  for (shade, kilograms) in [("█", caught), ("▒", low), ("░", high), ("·", allowance)] {
    end = min(kilograms, allowance) * bar_width / allowance
    text.add(shade.repeat(end - text.char_count()))
  }

  text
}

expect bar(1000, 2000, 3000, 7000) == "████▒▒▒▒░░░░" + "·".repeat(16)
expect bar(6999, 9000, 9000, 7000) == "█".repeat(27) + "▒"
