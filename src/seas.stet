// What nobody knows at the start: how many fish are really on each ground, and each trip's luck.
import random { Rng }
import ./fishery {
  Boat, Ground, Percent, Species, Week, boat_count, ground_count, species_count, week_count,
}
import ./trips { Trip, daily_catch }

// Both ends are included.
pub data Bounds { low: Percent, high: Percent } where low <= high

pub fn Bounds.has(self, value: Int) -> Bool { @low <= value <= @high }

pub spec fn Bounds.is_within(self, other: Bounds) -> Bool {
  other.low <= @low and @high <= other.high
}

fn around_usual(spread: Int) -> Bounds { Bounds { low: 100 - spread, high: 100 + spread } }

pub fn stock_bounds(species: Species) -> Bounds { around_usual(species.stock_spread) }

pub fn luck_bounds(species: Species) -> Bounds { around_usual(species.luck_spread) }

type PerSpecies = [Percent; species_count]

// Luck is drawn ahead for every boat and week, so changing one order doesn't reroll the others.
pub type Sea { stocks: [PerSpecies; ground_count], lucks: [[PerSpecies; boat_count]; week_count] }
  claim every week: Week {
    every boat: Boat {
      every species: Species {
        luck_bounds(species).has(@lucks[week][Int(boat)][Int(species)])
      }
    }
  }

// Draws a sea in which each stock is within the bounds that `known` gives for it.
pub fn Sea.draw(edit rng: Rng, known: fn(Ground, Species) -> Bounds) -> Sea {
  claim every ground: Ground {
    every species: Species { known(ground, species).has(result.stock(ground, species)) }
  }

  var sea = Sea {
    stocks: [[100; species_count]; ground_count],
    lucks: [[[100; species_count]; boat_count]; week_count],
  }

  for species in Species.all {
    for ground in Ground.all {
      sea.stocks[Int(ground)][Int(species)] = pick(edit rng, known(ground, species))
    }

    for week in 0..week_count {
      for boat in Boat.all {
        sea.lucks[week][Int(boat)][Int(species)] = pick(edit rng, luck_bounds(species))
      }
    }
  }

  sea
}

fn pick(edit rng: Rng, bounds: Bounds) -> Percent { rng.between(bounds.low, bounds.high) }

pub fn Sea.stock(self, ground: Ground, species: Species) -> Percent {
  @stocks[Int(ground)][Int(species)]
}

fn Sea.luck(self, week: Week, boat: Boat, species: Species) -> Percent {
  @lucks[week][Int(boat)][Int(species)]
}

// What the trip brings up on each day that it fishes.
pub fn Sea.daily_catch(self, trip: Trip, species: Species) -> Size {
  stock = @stock(trip.ground, species)
  daily_catch(trip.usual_catch(species), stock, @luck(trip.week, trip.boat, species))
}
