// A season's number and plan always give the same result. These are results on record, to the krone
// and the kilogram, and every number in the tables of fishery.stet has a part in one of them.
//
// A failure here means that seasons which players have passed on have changed. Unless that's the
// point of your change, mend the code and not the record.
import ./fishery { Boat, Ground, Net, Species }
import ./plans { Order, Plan }
import ./seasons { SeasonNumber, season_after }

// What each boat earned, and what was left of each allowance.
data Outcome { earned: List<Int>, left: List<Int> }

fn outcome_of(number: SeasonNumber, plan: Plan, has_gales: Bool = false) -> Outcome {
  season = season_after(number, plan, weeks: 8, has_gales)
  Outcome {
    earned: Boat.all.map(boat => season.books.earned(boat)),
    left: Species.all.map(species => season.books.left(species)),
  }
}

// Each boat moves on by one ground a week. They start `spacing` grounds apart.
fn tour(net: Net, spacing: Int) -> Plan {
  var plan = Plan.habitual()
  for week in 0..8 {
    for boat in Boat.all {
      plan.set(week, boat, Order { ground: Ground.all[(week + spacing * Int(boat)) % 6], net })
    }
  }

  plan
}

test "the first plan gives season 7 its result on record" {
  expect outcome_of(7, Plan.habitual()) == Outcome {
    earned: [233_862, 589_032, 281_616, 994_992, 652_920],
    left: [119_921, 115_188, 119_633, -419],
  }
}

test "a tour of the grounds gives its result on record, with each net" {
  expect outcome_of(1, tour(:gillnet, spacing: 1)) == Outcome {
    earned: [655_226, 559_798, 563_758, 611_792, 653_788],
    left: [89_924, 148_210, 66_798, -319],
  }

  expect outcome_of(2, tour(:seine, spacing: 1)) == Outcome {
    earned: [545_460, 515_364, 592_572, 696_384, 635_472],
    left: [80_870, 44_418, 118_082, 1948],
  }

  expect outcome_of(3, tour(:trawl, spacing: 1)) == Outcome {
    earned: [501_848, 677_432, 800_572, 582_784, 424_024],
    left: [118_374, 120_060, 70_844, -354],
  }
}

test "a tour in company gives its result on record" {
  expect outcome_of(549, tour(:gillnet, spacing: 3)) == Outcome {
    earned: [359_514, 198_440, 369_518, 280_270, 426_296],
    left: [117_550, 164_710, 115_056, -149],
  }

  expect outcome_of(99_999, tour(:seine, spacing: 0)) == Outcome {
    earned: [164_220, 132_888, 162_540, 183_864, 33_756],
    left: [98_078, 108_552, 166_436, 1498],
  }
}

test "a season with gales gives its result on record" {
  expect outcome_of(7, Plan.habitual(), has_gales: true) == Outcome {
    earned: [289_236, 723_888, 81_642, 929_158, 702_236],
    left: [112_432, 128_827, 124_039, -361],
  }

  expect outcome_of(2, tour(:seine, spacing: 1), has_gales: true) == Outcome {
    earned: [462_970, 287_252, 234_620, 556_900, 549_852],
    left: [107_274, 78_788, 140_975, 3175],
  }

  expect outcome_of(99_999, tour(:seine, spacing: 0), has_gales: true) == Outcome {
    earned: [73_766, 69_342, 88_326, 147_628, 32_044],
    left: [123_565, 125_776, 173_663, 2505],
  }
}
