// What the fleet has learned about the stocks. For each species on each ground, it keeps the lowest
// and highest stock that could have given all the hauls so far, and it counts those hauls.
import ./fishery { Ground, Percent, Species, days_per_week, ground_count, species_count }
import ./hauls { Haul }
import ./seas { Bounds, Estimate, Sea, luck_bounds, stock_bounds }
import ./trips { Trip, UsualCatch, daily_catch }

pub type Chart {
  stocks: [[Bounds; species_count]; ground_count],
  haul_counts: [Size; ground_count] = [0; ground_count],
}

// At first, the fleet knows only each ground's reputation.
pub fn Chart.new() -> Chart {
  claim every ground: Ground {
    every species: Species { result.stock(ground, species) == stock_bounds(species) }
  }

  claim every ground: Ground { result.haul_count(ground) == 0 }

  var unknown = [Bounds { low: 0, high: 0 }; species_count]
  for species in Species.all { unknown[Int(species)] = stock_bounds(species) }
  Chart { stocks: [unknown; ground_count] }
}

pub fn Chart.stock(self, ground: Ground, species: Species) -> Bounds {
  @stocks[Int(ground)][Int(species)]
}

// How many hauls have been fished on the ground.
pub fn Chart.haul_count(self, ground: Ground) -> Size { @haul_counts[Int(ground)] }

pub fn Chart.estimate(self, ground: Ground, species: Species) -> Estimate {
  Estimate { bounds: @stock(ground, species), haul_count: @haul_count(ground) }
}

pub spec fn Chart.allows(self, sea: Sea) -> Bool {
  every ground: Ground {
    every species: Species { @stock(ground, species).has(sea.stock(ground, species)) }
  }
}

pub spec fn Chart.is_within(self, other: Chart) -> Bool {
  every ground: Ground {
    every species: Species {
      @stock(ground, species).is_within(other.stock(ground, species))
    }
  }
}

// Whether the haul leaves it possible that the ground has this stock of the species.
pub spec fn leaves_possible(haul: Haul, ground: Ground, species: Species, stock: Percent) -> Bool {
  haul.days == 0
    or haul.trip.ground != ground
    or could_give(
      stock,
      haul.trip.usual_catch(species),
      luck_bounds(species),
      haul.daily_catch(species),
    )
}

// Whether the catch is between what this stock gives with the worst luck and with the best.
spec fn could_give(stock: Percent, usual: UsualCatch, luck: Bounds, caught: Size) -> Bool {
  usual * stock * luck.low / 10_000 <= caught <= usual * stock * luck.high / 10_000
}

// Whether this is `before`, less just the stocks that these hauls rule out.
pub spec fn Chart.is_learned_from(self, before: Chart, hauls: [Haul]) -> Bool {
  every ground: Ground {
    every species: Species {
      every stock: Percent {
        @stock(ground, species).has(stock)
          == (before.stock(ground, species).has(stock)
            and every haul in hauls { leaves_possible(haul, ground, species, stock) })
      }
    }
  }
}

// How many of the hauls were fished on this ground, for a day or more.
pub spec fn count_fished(hauls: [Haul], ground: Ground) -> Int {
  hauls.count(haul => haul.days > 0 and haul.trip.ground == ground)
}

pub fn Chart.learn(edit self, haul: Haul) {
  claim @is_within(old self)
  claim every ground: Ground {
    @haul_count(ground) == (old self).haul_count(ground) + count_fished([haul], ground)
  }

  claim every sea: Sea {
    if (old self).allows(sea) and haul.is_from(sea) { @allows(sea) }
  }

  claim every sea: Sea {
    if (old self).allows(sea) and haul.is_from(sea) { @is_learned_from(old self, [haul]) }
  }

  // A boat that was shut out never saw what it would have caught.
  claim if haul.days == 0 { self == old self }

  if haul.days == 0 { return }
  for species in Species.all { @learn_of(species, haul) }
  @haul_counts[Int(haul.trip.ground)] += 1
}

fn Chart.learn_of(edit self, species: Species, haul: Haul) {
  require haul.days > 0

  claim @is_within(old self)
  claim every sea: Sea {
    if (old self).allows(sea) and haul.is_from(sea) { @allows(sea) }
  }

  claim every ground: Ground {
    every other: Species {
      if ground != haul.trip.ground or other != species {
        @stock(ground, other) == (old self).stock(ground, other)
      }
    }
  }

  claim every sea: Sea {
    if (old self).allows(sea) and haul.is_from(sea) {
      every stock: Percent {
        @stock(haul.trip.ground, species).has(stock)
          == ((old self).stock(haul.trip.ground, species).has(stock)
            and leaves_possible(haul, haul.trip.ground, species, stock))
      }
    }
  }

  edit stock = @stocks[Int(haul.trip.ground)][Int(species)]
  usual = haul.trip.usual_catch(species)
  stock = narrowed(stock, usual, luck_bounds(species), haul.daily_catch(species))
}

// Rules out the stocks that are too small to give this catch with the best luck, and those that are
// too large to give it with the worst.
fn narrowed(stock: Bounds, usual: UsualCatch, luck: Bounds, caught: Size) -> Bounds {
  claim result.is_within(stock)
  claim every real: Percent {
    if stock.has(real) and could_give(real, usual, luck, caught) { result.has(real) }
  }

  claim every real: Percent {
    if stock.has(real) and could_give(real, usual, luck, caught) {
      every kept: Percent {
        if result.has(kept) { could_give(kept, usual, luck, caught) }
      }
    }
  }

  var low = stock.low, high = stock.high
  while low < high and daily_catch(usual, low, luck.high) < caught { low += 1 }
  while low < high and daily_catch(usual, high, luck.low) > caught { high -= 1 }

  Bounds { low, high }
}

// The least and the most that the trip can catch in a day.
pub fn Chart.daily_range(self, trip: Trip, species: Species) -> (Size, Size) {
  claim every sea: Sea {
    if @allows(sea) { result.0 <= sea.daily_catch(trip, species) <= result.1 }
  }

  usual = trip.usual_catch(species)
  stock = @stock(trip.ground, species)
  luck = luck_bounds(species)
  (daily_catch(usual, stock.low, luck.low), daily_catch(usual, stock.high, luck.high))
}

// Whether the haul is this trip with no day lost to a closure, in a sea that hasn't been ruled out.
spec fn Chart.could_see_in_full(self, trip: Trip, haul: Haul) -> Bool {
  haul.trip == trip
    and haul.days == days_per_week - trip.days_held
    and any sea: Sea { @allows(sea) and haul.is_from(sea) }
}

// The least and the most that the trip can catch, if its ground stays open.
pub fn Chart.weight_range(self, trip: Trip, species: Species) -> (Int, Int) {
  claim every haul: Haul {
    if @could_see_in_full(trip, haul) { result.0 <= haul.weight(species) <= result.1 }
  }

  (least, most) = @daily_range(trip, species)
  (least * trip.possible_days(), most * trip.possible_days())
}

// The least and the most that the trip can earn, if its ground stays open.
pub fn Chart.earnings_range(self, trip: Trip) -> (Int, Int) {
  claim every haul: Haul {
    if @could_see_in_full(trip, haul) { result.0 <= haul.pay_for(trip.boat) <= result.1 }
  }

  (least, most) = @daily_earnings_range(trip)
  (least * trip.possible_days(), most * trip.possible_days())
}

fn Chart.daily_earnings_range(self, trip: Trip) -> (Int, Int) {
  claim every haul: Haul {
    if @could_see_in_full(trip, haul) and haul.days > 0 {
      result.0 <= haul.daily_earnings() <= result.1
    }
  }

  least = trip.daily_earnings(species => @daily_range(trip, species).0)
  most = trip.daily_earnings(species => @daily_range(trip, species).1)
  (least, most)
}

// As the estimates narrow, no trip's forecast ever widens, at either end.
pub proof fn forecasts_narrow(now: Chart, earlier: Chart, trip: Trip) {
  require now.is_within(earlier)

  claim every species: Species {
    earlier.weight_range(trip, species).0 <= now.weight_range(trip, species).0
      and now.weight_range(trip, species).1 <= earlier.weight_range(trip, species).1
  }

  claim earlier.earnings_range(trip).0 <= now.earnings_range(trip).0
  claim now.earnings_range(trip).1 <= earlier.earnings_range(trip).1

  prove every species: Species {
    earlier.daily_range(trip, species).0 <= now.daily_range(trip, species).0
      and now.daily_range(trip, species).1 <= earlier.daily_range(trip, species).1
  }

  prove earlier.daily_earnings_range(trip).0 <= now.daily_earnings_range(trip).0
  prove now.daily_earnings_range(trip).1 <= earlier.daily_earnings_range(trip).1

  mul_monotonic(
    earlier.daily_earnings_range(trip).0,
    now.daily_earnings_range(trip).0,
    trip.possible_days(),
  )
  mul_monotonic(
    now.daily_earnings_range(trip).1,
    earlier.daily_earnings_range(trip).1,
    trip.possible_days(),
  )
}

// A day's catch with even luck, if the stock is in the middle of its bounds.
pub fn Chart.daily_guess(self, trip: Trip, species: Species) -> Size {
  stock = @stock(trip.ground, species)
  daily_catch(trip.usual_catch(species), (stock.low + stock.high) / 2, 100)
}

// A guess at what the trip earns for each kilogram of redfish that it uses up.
pub fn Chart.worth(self, trip: Trip) -> Int {
  spec earned = trip.daily_earnings(species => @daily_guess(trip, species))
  spec redfish = @daily_guess(trip, :redfish)

  // It never promises more than the trip earns, and a krone more would.
  claim result * redfish <= earned < (result + 1) * redfish

  // A loss never passes for breaking even.
  claim (result < 0) == (earned < 0)

  trip
    .daily_earnings(species => @daily_guess(trip, species))
    .floor_div(@daily_guess(trip, :redfish))
}

// A chart holds nothing but which stocks are still possible, and how many hauls have shown that.
pub proof fn same_chart(a: Chart, b: Chart) {
  require every ground: Ground { a.haul_count(ground) == b.haul_count(ground) }
  require every ground: Ground {
    every species: Species {
      every stock: Percent {
        a.stock(ground, species).has(stock) == b.stock(ground, species).has(stock)
      }
    }
  }

  claim a == b

  prove every ground: Ground {
    every species: Species { a.stock(ground, species) == b.stock(ground, species) }
  }
}
