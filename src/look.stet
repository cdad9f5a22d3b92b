// The colors and the ways of writing things that the screens share.
import extra/tui { Frame, Style }
import ./fishery { Ground, Species }

// Every page fits in this many cells.
pub const columns = 80
pub const rows = 24

pub const plain = Style {}
pub const faint = Style { dim: true }
pub const strong = Style { bold: true }
pub const good = Style { color: :green }
pub const caution = Style { color: :yellow }
pub const danger = Style { color: :red, bold: true }
pub const stormy = Style { color: :cyan }

// Risks are in percent.
pub const notable_risk = 10
pub const likely_risk = 50

pub fn risk_style(risk: Int) -> Style {
  if risk >= likely_risk { danger } else if risk >= notable_risk { caution } else { good }
}

// These are middle tones, which can be read on a light terminal or a dark one.
table ground_color(ground: Ground) -> u8 {
  :rost      => 37
  :vestfjord => 71
  :egga      => 135
  :malangen  => 137
  :fugloy    => 33
  :nordkapp  => 169
}

pub fn ground_style(ground: Ground) -> Style { Style { color: :numbered(ground_color(ground)) } }

// This rounds down, so that a boat just short of a living is never shown as having made one.
fn thousands(kroner: Int) -> Int { kroner.floor_div(1000) }

pub fn money(kroner: Int) -> Text { "{thousands(kroner)}k" }

pub fn money_range(low: Int, high: Int) -> Text {
  span("{thousands(low)}", "{thousands(high)}") + "k"
}

// Redfish are so scarce that they're shown in kilograms. The rest are in tonnes.
pub fn unit(species: Species) -> Str {
  if species is :redfish { "kg" } else { "t" }
}

// A weight without its unit. This rounds down, so that an allowance never looks used up too soon.
pub fn amount(species: Species, kilograms: Int) -> Text {
  if species is :redfish { return "{kilograms}" }
  tonnes = kilograms / 1000
  if tonnes < 10 and kilograms > 0 { "{tonnes}.{kilograms % 1000 / 100}" } else { "{tonnes}" }
}

pub fn weight(species: Species, kilograms: Int) -> Text {
  "{amount(species, kilograms)} {unit(species)}"
}

pub fn weight_range(species: Species, low: Int, high: Int) -> Text {
  "{span(amount(species, low), amount(species, high))} {unit(species)}"
}

// A dash would be hard to tell from a minus sign.
pub fn span(low: Str, high: Str) -> Text {
  if low == high { "{low}" } else { "{low}…{high}" }
}

// Writes text that ends just before the column `edge`.
pub fn put_right(edit frame: Frame, edge: Int, row: Int, text: Str, style: Style) {
  frame.put(edge - text.char_count(), row, text, style)
}

// Draws a line across the frame, with a title at its left end.
pub fn put_rule(edit frame: Frame, row: Int, title: Str) {
  frame.put(0, row, "─".repeat(frame.columns), faint)
  frame.put(0, row, "{title} ", strong)
}

// Lists keys and what they do on the frame's last row.
pub fn put_keys(edit frame: Frame, keys: [(Str, Str)]) {
  frame.put(0, frame.rows - 1, "", plain)
  for (key, action) in keys {
    frame.append(key, strong)
    frame.append(" {action}  ", faint)
  }
}

expect money(749_999) == "749k" and money_range(-1, 20_000) == "-1…20k"
expect weight(:cod, 169_999) == "169 t" and weight(:redfish, 6999) == "6999 kg"
expect weight_range(:cod, 0, 9_990) == "0…9.9 t" and weight_range(:cod, 450, 499) == "0.4 t"
