// The columns of catches and earnings, which hold either a forecast or a real haul.
import extra/tui { Frame, Style }
import ./charts { Chart }
import ./fishery { Species, species_count }
import ./hauls { Haul }
import ./look { amount, faint, put_right, strong }
import ./trips { Trip }

// These are the columns' right edges, which move over where a column of days comes before them.
pub table Layout | species_edges: [Int; species_count] | earnings_edge: Int {
  usual          | [32, 42, 51, 62]                    | 72
  after_days     | [34, 44, 53, 64]                    | 73
}

fn Layout.edge(self, species: Species) -> Int { @species_edges[Int(species)] }

pub fn put_headings(edit frame: Frame, row: Int, layout: Layout = :usual) {
  for species in Species.all {
    title = "{species.title} {look.unit(species)}"
    put_right(edit frame, layout.edge(species), row, title, faint)
  }

  put_right(edit frame, layout.earnings_edge, row, "Earnings", faint)
}

// Writes the ranges for all of the trip's possible days.
pub fn put_forecast(
  edit frame: Frame,
  row: Int,
  chart: Chart,
  trip: Trip,
  style: Style,
  layout: Layout = :usual,
) {
  for species in Species.all {
    (least, most) = chart.weight_range(trip, species)
    range = look.span(amount(species, least), amount(species, most))
    put_right(edit frame, layout.edge(species), row, if most == 0 { "-" } else { range }, style)
  }

  (low, high) = chart.earnings_range(trip)
  put_right(edit frame, layout.earnings_edge, row, look.money_range(low, high), style)
}

pub fn put_haul(edit frame: Frame, row: Int, haul: Haul) {
  for species in Species.all {
    text = if haul.weight(species) == 0 { "-" } else { amount(species, haul.weight(species)) }
    put_right(edit frame, Layout.usual.edge(species), row, text, strong)
  }

  put_right(edit frame, Layout.usual.earnings_edge, row, look.money(haul.earnings()), strong)
}
