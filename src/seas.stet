// What nobody knows at the start: how many fish are really on each ground, and each trip's luck.
import random { Rng }
import ./fishery {
  Boat, Ground, Percent, Species, Week, boat_count, ground_count, species_count, week_count,
}
import ./trips { Trip, daily_catch }

// Both ends are included.
pub data Bounds { low: Percent, high: Percent } where low <= high

pub fn Bounds.has(self, value: Int) -> Bool { @low <= value <= @high }

pub spec fn Bounds.is_within(self, other: Bounds) -> Bool {
  other.low <= @low and @high <= other.high
}

fn around_usual(spread: Int) -> Bounds { Bounds { low: 100 - spread, high: 100 + spread } }

pub fn stock_bounds(species: Species) -> Bounds { around_usual(species.stock_spread) }

pub fn luck_bounds(species: Species) -> Bounds { around_usual(species.luck_spread) }

// What's known of one stock: what it could still be, and how many hauls have shown that.
pub data Estimate { bounds: Bounds, haul_count: Size = 0 }

type PerSpecies = [Percent; species_count]

// Luck is drawn ahead for every boat and week, so changing one order doesn't reroll the others.
pub type Sea { stocks: [PerSpecies; ground_count], lucks: [[PerSpecies; boat_count]; week_count] }
  claim every week: Week {
    every boat: Boat {
      every species: Species {
        luck_bounds(species).has(@lucks[week][Int(boat)][Int(species)])
      }
    }
  }

// Draws a sea that fits what's `known` of each stock.
pub fn Sea.draw(edit rng: Rng, known: fn(Ground, Species) -> Estimate) -> Sea {
  claim every ground: Ground {
    every species: Species {
      known(ground, species).bounds.has(result.stock(ground, species))
    }
  }

  var sea = Sea {
    stocks: [[100; species_count]; ground_count],
    lucks: [[[100; species_count]; boat_count]; week_count],
  }

  for species in Species.all {
    for ground in Ground.all {
      sea.stocks[Int(ground)][Int(species)] = pick_stock(edit rng, known(ground, species))
    }

    for week in 0..week_count {
      for boat in Boat.all {
        sea.lucks[week][Int(boat)][Int(species)] = pick(edit rng, luck_bounds(species))
      }
    }
  }

  sea
}

fn pick(edit rng: Rng, bounds: Bounds) -> Percent { rng.between(bounds.low, bounds.high) }

// The stocks that hauls leave possible aren't equally likely. Luck multiplies a stock, so one
// that's twice as rich spreads its catches twice as wide, and is half as likely to give the catch
// that was seen. So for each haul, a stock keeps its place with a chance of `bounds.low` in
// `stock`.
fn pick_stock(edit rng: Rng, estimate: Estimate) -> Percent {
  claim estimate.bounds.has(result)

  Estimate { bounds, haul_count } = estimate
  loop {
    stock = pick(edit rng, bounds)
    if stock == bounds.low { return stock }

    var passed = 0
    while passed < haul_count and rng.below(stock) < bounds.low { passed += 1 }
    if passed == haul_count { return stock }
  }
}

pub fn Sea.stock(self, ground: Ground, species: Species) -> Percent {
  @stocks[Int(ground)][Int(species)]
}

fn Sea.luck(self, week: Week, boat: Boat, species: Species) -> Percent {
  @lucks[week][Int(boat)][Int(species)]
}

// What the trip brings up on each day that it fishes.
pub fn Sea.daily_catch(self, trip: Trip, species: Species) -> Size {
  stock = @stock(trip.ground, species)
  daily_catch(trip.usual_catch(species), stock, @luck(trip.week, trip.boat, species))
}
