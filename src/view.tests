// A Session runs the view with no terminal.

const up = "\x1b[A"
const down = "\x1b[B"
const right = "\x1b[C"
const left = "\x1b[D"

fn render(edit session: ui.Session, edit state: App) -> Frame {
  session.render((edit provider) => with ui.View = edit provider { show(edit state) })
}

fn frame_after(keys: Str, size: (Int, Int) = (80, 24)) -> Frame {
  var state = App.new(), session = ui.Session.new(size)
  session.send_keys(keys)
  render(edit session, edit state)
}

// Returns the first line of the screen that starts with `start`, with single spaces between words.
fn line_after(keys: Str, start: Str) -> Text {
  lines = frame_after(keys).text().lines().map(line => line.words().list().join(" "))
  lines.first_where(line => line.starts_with(start)) else "no line starts with {start}"
}

test "the plan starts with every boat on its home ground" {
  expect line_after("", "Terna").starts_with("Terna" + " Ves g".repeat(8))
  expect line_after("", "Havørn").starts_with("Havørn" + " Nor t".repeat(8))
}

test "a digit chooses the ground and a letter the net, for the selected cell alone" {
  keys = "{down}{right}4s"
  expect line_after(keys, "Lunde").starts_with("Lunde Røs g Mal s Røs g")
  expect line_after(keys, "Terna").starts_with("Terna Ves g Ves g Ves g")
  expect ui.highlighted_text(frame_after(keys)).trim() == "Mal s"
}

test "a boat that stayed in port goes out again with the same net" {
  expect line_after("tp", "Terna").starts_with("Terna port Ves g")
  expect line_after("tp6", "Terna").starts_with("Terna Nor t Ves g")
}

test "f copies an order to the later weeks" {
  expect line_after("ll5sf", "Terna").starts_with("Terna Ves g Ves g" + " Fug s".repeat(6))
}

test "the selection stops at the edges of the table" {
  expect line_after("{up}{left}kh1", "Terna").starts_with("Terna Røs g Ves g")
  far_corner = "jl".repeat(20)
  expect line_after("{far_corner}1", "Havørn").starts_with("Havørn" + " Nor t".repeat(7) + " Røs t")
}

test "a screen of any size is drawn, or asks for more room" (width: u8, height: u8) {
  text = frame_after("", (Int(width), Int(height))).text()
  expect text.contains("Havørn") == (width >= 80 and height >= 24)
  if 30 <= width < 80 and height > 0 { expect text.contains("Enlarge to 80 by 24") }
}
