// Each ground's Worth, and the target for it, as the planner shows them.
import ./driver { Game, Screen, play, seine_everywhere }
import ./fishery { Boat, Ground }

// Returns the Worth of each ground, with * if it's green.
fn worths_in(table: Screen) -> List<Text> {
  table.runs()[16..22].map(row => {
    worth = row.last_where(run => run.text.to_int() is not none) else panic("the ground is closed")
    worth.text + if worth.style.color == :green { "*" } else { "" }
  })
}

test "a trip that loses money has a Worth below 0, which is rounded down" {
  // At the middle of the estimates, this loses 4 kr a day, for 17 kg of redfish.
  table = Game.new(974).press("2j2jj2sj2k")
  expect table.line("Skarven in").starts_with("Skarven in week 1, with a seine")
  expect table.line(">2 Vestfjorden").ends_with(" -1?")

  late = Game.new(7).press("jjjjllllllls")
  expect late.line("1 Røstbanken").ends_with(" -150?")
  expect late.line("3 Egga").ends_with(" -7?")
  expect late.line(">6 Nordkapp").ends_with(" 1305?")
}

test "a Worth that equals the target is green, and one that's a krone short isn't" {
  met = Game.new(1632).press(play)
  expect met.advice().ends_with("average 655.") and worths_in(met)[Int(Ground.malangen)] == "655*"

  short = Game.new(157).press(play)
  expect short.advice().ends_with("average 656.")
    and worths_in(short)[Int(Ground.malangen)] == "655"
}

test "the target for Worth rises after a wasteful week" {
  expect Game.new(7).screen().advice().ends_with("The fleet must average 536.")

  // The crews lack 2,735,736 kr, and 3,862 kg of redfish is left.
  table = Game.new(7).press(play)
  expect table.advice().ends_with("The fleet must average 709.")
  expect worths_in(table)[Int(Ground.rost)] == "678"
}

test "the target falls after thrifty weeks" {
  // The crews lack 1,538,568 kr, and 4,126 kg is left.
  table = Game.new(7).press(seine_everywhere + play.repeat(4))
  expect table.advice().ends_with("The fleet must average 373.")
  worths = worths_in(table)
  expect worths[Int(Ground.malangen)] == "474*" and worths[Int(Ground.egga)] == "219"
}

test "one crew's surplus doesn't lower the target" {
  // Skarven has 830,472 kr. The others lack 1,621,272 kr, and 886 kg is left.
  expect Game.new(7).press("{play}{play}p").advice().ends_with("The fleet must average 1830.")
}

test "once every crew has its living, the target is 0" {
  keys = seine_everywhere + play.repeat(7)
  worths = worths_in(Game.new(2152).press(keys))
  expect worths.all(worth => worth.ends_with("*")) and worths[Int(Ground.malangen)] == "321*"
  expect Game.new(2152).press("{keys}p").advice()
    == "Worth is kroner earned per kg of redfish. Every crew has its living."
}

test "the target is shown beside the warning about a closure" {
  expect Game.new(7).press("ll").advice().ends_with(": 46%. The fleet must average 536.")

  var game = Game.new(7)
  expect game.press(play.repeat(2)).advice().contains(": 100%.")
  for _ in Boat.all {
    for keys in ["", "l", "l", "l", "l", "l"] {
      expect game.press(keys).advice().ends_with("must average 1830.")
    }

    _ = game.press("jhhhhh")
  }
}

test "that every crew has its living is shown beside the warning too" {
  table = Game.new(5).press("jjjsfjsfkkkk" + play.repeat(7))
  expect table.line("Terna in").starts_with("Terna in week 8")
  expect table.advice().ends_with(": 100%. Every crew has its living.")
}

test "the target for the last kilogram of redfish fits, with the warning and a gale" {
  table = Game.new(5024, has_gales: true).press(play.repeat(3))
  expect table.advice().ends_with(": 100%. The fleet must average 1265706.")
  expect table.line("Terna in").starts_with("Terna in week 4, with a gillnet")
  expect table.line("Terna in").ends_with("[4] Gale: Fugløybanken to Nordkapp, 6 days")
}
