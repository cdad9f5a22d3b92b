// The columns of catches and earnings, which hold either a forecast or a real haul.
import extra/tui { Frame, Style }
import ./charts { Chart }
import ./fishery { Species }
import ./hauls { Haul }
import ./look { amount, faint, put_right, strong }
import ./trips { Trip }

// These are the columns' right edges.
table species_edge(species: Species) -> Int {
  :cod     => 32
  :haddock => 42
  :saithe  => 51
  :redfish => 62
}

const earnings_edge = 72

pub fn put_headings(edit frame: Frame, row: Int) {
  for species in Species.all {
    title = "{species.title} {look.unit(species)}"
    put_right(edit frame, species_edge(species), row, title, faint)
  }

  put_right(edit frame, earnings_edge, row, "Earnings", faint)
}

// Writes the ranges for all of the trip's possible days.
pub fn put_forecast(edit frame: Frame, row: Int, chart: Chart, trip: Trip, style: Style) {
  for species in Species.all {
    (least, most) = chart.weight_range(trip, species)
    range = look.span(amount(species, least), amount(species, most))
    put_right(edit frame, species_edge(species), row, if most == 0 { "-" } else { range }, style)
  }

  (low, high) = chart.earnings_range(trip)
  put_right(edit frame, earnings_edge, row, look.money_range(low, high), style)
}

pub fn put_haul(edit frame: Frame, row: Int, haul: Haul) {
  for species in Species.all {
    text = if haul.weight(species) == 0 { "-" } else { amount(species, haul.weight(species)) }
    put_right(edit frame, species_edge(species), row, text, strong)
  }

  put_right(edit frame, earnings_edge, row, look.money(haul.earnings()), strong)
}
