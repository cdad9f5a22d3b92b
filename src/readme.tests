// Plays the first season in README.md, and checks that it shows what then appears.
import ./driver { Game, play }

const readme: [u8] = embed "../README.md"

fn is_shown(lines: [Text]) -> Bool { readme.contains("```\n{lines.join("\n")}\n```") }

test "the README's first season runs as shown" {
  keys = "jjj4sfjsf"
  expect readme.contains("tmp/main 7\n") and readme.contains("Type `{keys}`")

  var game = Game.new(7)
  expect is_shown(game.press(keys).rows())
  expect is_shown(game.press(play).rows()[1..2])
  expect is_shown(game.press(play.repeat(7)).rows()[2..4])
}
