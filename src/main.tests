// These tests run the real main on a fake terminal. Time is simulated, so waiting takes no time.
import sockets { FakeSignals }
import system { FakeEnv, FakeLog, FakeStdin, FakeStdout }
import unix { FakeTerminal }
import ./driver { escape, play, sail }
import ./fishery { Ground }
import ./plans { Order }
import ./seasons { played }

with Env = FakeEnv.new(),
  Log = FakeLog.new(),
  Signals = FakeSignals.new(),
  Stdin = FakeStdin { input: [], stays_open: true },
  Stdout, Console = FakeStdout.new(),
  Terminal = FakeTerminal.new()

test "q quits, and the terminal is put back" {
  // If the q were lost, the program would rightly keep running.
  run_as_written()
  Stdin.after(1s, "\r4")
  Stdin.after(2s, "qy")
  expect main() == 0 and Terminal.mode is :normal
  expect Stdout.out.contains("Mal g")
}

test "Ctrl-C isn't a success" {
  run_as_written()
  Stdin.after(1s, each("", "\r\r") + "\x03")  // at the help, or at "Sail week 1?"
  expect main() == 130
}

test "the terminal is put back after SIGTERM" {
  run_as_written()  // If the signal were lost, the program would rightly keep running.
  Signals.after(1s, :term)
  _ = main()
  expect Terminal.mode is :normal and Signals.exit_signal == :term
}

test "it says so if there's no terminal" {
  Terminal.attached = false
  expect main() == 1 and Log.lines.any(line => line.contains("can't use the terminal"))
}

test "a number chooses the sea, and a finished season's score is left on the terminal" {
  run_as_written()
  Env.arguments = ["1"]
  Stdin.after(1s, "\r{play}{play}q")
  expect main() == 0
  expect Stdout.out.ends_with("Season 1: the poorest boat earned 140,020 kr.\n")
}

test "a season that isn't a number from 1 up is refused" {
  Env.arguments = [each("winter", "0", "-3")]
  expect main() == 2
}

test "--gales plays a season with gales, before the number or after it" {
  run_as_written()
  Env.arguments = each(["--gales", "7"], ["7", "--gales"]).map(word => copy word)
  Stdin.after(1s, "\r" + play.repeat(4) + "q")
  expect main() == 0
  expect Stdout.out.ends_with("Season 7 with gales: the poorest boat earned 81,642 kr.\n")
}

test "--gales needs no number, and a number alone has no gale" {
  run_as_written()
  argument = each("--gales", "7")
  Env.arguments = [argument]
  Stdin.after(1s, "\r")
  Stdin.after(2s, "q")
  expect main() == 0
  expect Stdout.out.contains("Gale:") == (argument == "--gales")
}

// All that's printed once the terminal has left the game's screen.
fn printed() -> Text {
  output = Stdout.out.utf8_lossy()
  (_, rest) = output.cut_text("\x1b[?1049l")
  copy (rest else panic("it didn't leave the screen"))
}

test "q prints the score of each go that was played to its end, and of no other" {
  run_as_written()
  Env.arguments = ["7"]
  Stdin.after(1s, "\r" + play.repeat(3) + escape)
  Stdin.after(2s, "\rr4f" + play.repeat(8) + "r{play}qy")
  expect main() == 0
  expect printed()
    == "Season 7: the poorest boat earned 233,862 kr.\n"
      + "Season 7: the poorest boat earned 262,692 kr.\n"
}

test "q on the last week's report doesn't ask, and prints the score" {
  run_as_written()
  Env.arguments = ["76"]
  Stdin.after(1s, "\r" + "sfj".repeat(5) + play.repeat(7) + "{sail}q")
  expect main() == 0
  expect printed() == "Season 76: the poorest boat earned 575,568 kr.\n"
}

test "a score of 0 is printed too, and so is a loss" {
  run_as_written()
  (orders, score) = each(("pfj", "0"), ("1sfj", "-300,000"))
  Env.arguments = ["7"]
  Stdin.after(1s, "\r" + orders.repeat(5) + play.repeat(8) + "q")
  expect main() == 0
  expect printed() == "Season 7: the poorest boat earned {score} kr.\n"
}

test "Ctrl-C in a new season prints the goes before it, even if their scores are the same" {
  run_as_written()
  Env.arguments = ["--gales", "7"]
  Stdin.after(1s, "\r" + play.repeat(3) + "r" + play.repeat(3) + "n\x03")
  expect main() == 130
  expect printed() == "Season 7 with gales: the poorest boat earned 81,642 kr.\n".repeat(2)
}

// A go that's played to its end, with Terna on one ground, and how the player goes on from it.
data Go { ground: Ground, next: Next }
type Next = again_from_result | again_from_table | new_season(ShortNumber)
type ShortNumber = Int where 1 <= it <= 99_999
type Goes = List<Go> where it.size <= 3

// How many of the keys that play a whole season are pressed in the last go.
type KeyCount = Int where 0 <= it <= 24

// Returns the line for a go, or nothing if it isn't over after this many weeks.
fn line_for(start: Season, weeks: Int) -> Text {
  season = played(start, start.plan, weeks)
  if weeks < 8 and Ground.all.any(ground => season.books.is_open(ground)) { return "" }
  name = "Season {season.number}" + if season.has_gales() { " with gales" } else { "" }
  "{name}: the poorest boat earned {season.books.score().with_commas()} kr.\n"
}

test "whatever goes are played, quitting prints the finished ones, once each and in order" (
  number: SeasonNumber,
  has_gales: Bool,
  goes: Goes,
  last_keys: KeyCount,
  is_interrupted: Bool,
) {
  run_as_written()
  Env.arguments = if has_gales { ["--gales", "{number}"] } else { ["{number}"] }
  var season = Season.new(number, has_gales), expected = "", groups: List<Text> = ["\r"]
  for go in goes {
    var plan = copy season.plan
    for week in 0..8 {
      plan.set(week, :terna, Order { ground: go.ground, net: :gillnet })
    }

    season.revise(plan)
    expected += line_for(season, 8)
    groups.push("{Int(go.ground) + 1}f" + play.repeat(8))
    match go.next {
      :again_from_result => groups.push("r")
      :again_from_table => groups.append([escape, "r"])
      :new_season(next) => {
        Random.below.answer_next(next - 1)
        season = Season.new(next, has_gales)
        groups.push("n")
      }
    }
  }

  // Each y plays a week.
  ending = play.repeat(8).first_bytes(last_keys)
  expected += line_for(season, ending.count("y"))
  groups.push(ending + if is_interrupted { "\x03" } else { "qy" })

  for at, keys in groups { Stdin.after(1s * (at + 1), keys) }
  expect main() == if is_interrupted { 130 } else { 0 }
  expect printed() == expected
}
