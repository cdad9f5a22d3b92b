// Plays a whole season twice in the built program, PROGRAM, on a terminal of its own.
import exec
import net
import settings
import tasks
import extra/tui

// Plays the program's output on `screen`, which is a terminal emulator, until that shows `text`.
fn wait_for(terminal: net.Conn, edit screen: tui.Pane, text: Str) {
  while not screen.frame(0).text().contains(text) {
    output = tasks.limit_waits(10s, () => terminal.next()) catch _ { none }
    _ = screen.push(output else panic("it didn't show {text}, but {screen.frame(0).text()}"))
  }
}

fn play_season(terminal: net.Conn, edit screen: tui.Pane) {
  for week in 1..=8 {
    terminal.add("\r".bytes)
    wait_for(terminal, edit screen, "Sail week {week}?")
    terminal.add("y".bytes)
    wait_for(terminal, edit screen, "The haul of week {week}")
    terminal.add("\r".bytes)
  }

  wait_for(terminal, edit screen, "Your score is 678,724 kr")
}

fn main() {
  program = settings.program("PROGRAM") else panic("PROGRAM isn't set")
  options = exec.Start {
    input: :terminal,
    output: :terminal,
    rows: 24,
    columns: 80,
    input_permit: exec.any_input(),
  }

  :started(child) = exec.start("{program} 1", options) else panic("it didn't start")
  terminal = Exec.stream(child, :input) else panic("it has no terminal")
  var screen = tui.Pane.new(80, 24, 0)
  wait_for(terminal, edit screen, "Five boats share")
  terminal.add("\r".bytes)
  wait_for(terminal, edit screen, "Ves g")

  // Every boat fishes its home ground with a seine.
  terminal.add("sfjsfjsfjsfjsf".bytes)
  wait_for(terminal, edit screen, "Havørn   Nor s Nor s")
  play_season(terminal, edit screen)

  // Another go has the same plan, and so the same score.
  terminal.add("r".bytes)
  wait_for(terminal, edit screen, "Havørn   Nor s Nor s")
  play_season(terminal, edit screen)
  terminal.add("q".bytes)
  score_line = "Season 1: the poorest boat earned 678,724 kr."
  wait_for(terminal, edit screen, "{score_line}\n{score_line}")

  // Read to the end, since it can't end while the terminal's buffer is full.
  while tasks.limit_waits(10s, () => terminal.next()) is not none {}
  if not exec.wait_for_end(child) is :exited(0) { panic("it didn't end cleanly") }
}
