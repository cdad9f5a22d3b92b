// The colors and the ways of writing things that the screens share.
import extra/tui { Style }
import ./fishery { Ground }

pub const plain = Style {}
pub const faint = Style { dim: true }
pub const strong = Style { bold: true }

// These are middle tones, which can be read on a light terminal or a dark one.
table ground_color(ground: Ground) -> u8 {
  :rost      => 37
  :vestfjord => 71
  :egga      => 135
  :malangen  => 137
  :fugloy    => 33
  :nordkapp  => 169
}

pub fn ground_style(ground: Ground) -> Style { Style { color: :numbered(ground_color(ground)) } }
