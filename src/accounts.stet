// The fleet's books: what has been counted against the shared allowances, and what each boat has
// earned. They decide which grounds are open.
import ./fishery { Boat, Ground, Species, Week, boat_count, days_per_week, species_count }
import ./gales { Gale }
import ./hauls { Haul }
import ./plans { Plan }
import ./seas { Sea }
import ./trips { Trip }
import ./week_rules { are_as_planned, free_days_before, keep_to_closures, keep_to_closures_before }

pub type Books {
  weights: [Size; species_count] = [0; species_count],
  earnings: [Int; boat_count] = [0; boat_count],
}

pub fn Books.new() -> Books { Books {} }

pub fn Books.caught(self, species: Species) -> Size { @weights[Int(species)] }

pub fn Books.earned(self, boat: Boat) -> Int { @earnings[Int(boat)] }

// This is negative if the last day's catch went over.
pub fn Books.left(self, species: Species) -> Int { species.allowance - @caught(species) }

pub fn Books.is_used_up(self, species: Species) -> Bool { @left(species) <= 0 }

// Returns a species that has closed the ground, or none if it's open.
pub fn Books.closed_by(self, ground: Ground) -> Species? {
  Species.all.first_where(species => ground.holds(species) and @is_used_up(species))
}

pub fn Books.is_open(self, ground: Ground) -> Bool {
  claim result == every species: Species {
    ground.reputation(species) == 0 or @caught(species) < species.allowance
  }

  @closed_by(ground) is none
}

pub fn Books.is_every_ground_closed(self) -> Bool { not Ground.all.any(ground => @is_open(ground)) }

pub fn Books.poorest_boat(self) -> Boat {
  var poorest = Boat.all[0]
  for boat in Boat.all {
    if @earned(boat) < @earned(poorest) { poorest = boat }
  }

  poorest
}

pub fn Books.score(self) -> Int {
  claim every boat: Boat { result <= @earned(boat) }
  claim Boat.all.any(boat => result == @earned(boat))

  @earned(@poorest_boat())
}

// Plays one week of the plan in this sea and this gale, and returns a haul for each boat that was
// to sail.
pub fn Books.fish_week(edit self, plan: Plan, week: Week, sea: Sea, gale: Gale?) -> List<Haul> {
  // Every fish counts, and each boat is paid for its own.
  claim every species: Species {
    @caught(species) == (old self).caught(species) + result.sum(haul => haul.weight(species))
  }

  claim every boat: Boat {
    @earned(boat) == (old self).earned(boat) + result.sum(haul => haul.pay_for(boat))
  }

  // Not one more fish is caught of a species whose allowance is gone.
  claim every species: Species {
    if (old self).caught(species) >= species.allowance {
      @caught(species) == (old self).caught(species)
    }
  }

  // An allowance is never overfished by as much as one day's catch.
  claim every species: Species {
    if (old self).caught(species) < species.allowance {
      @caught(species) < species.allowance + result.sum(haul => haul.daily_catch(species))
    }
  }

  // The hauls are the trips that were ordered, in this sea, on just the days that the rules allow.
  claim are_as_planned(result, plan, week, gale)
  claim every haul in result { haul.is_from(sea) }
  claim keep_to_closures(result, old self)

  // Nobody fishes a closed ground, and only a gale costs a day on one that stays open.
  claim every haul in result {
    if not (old self).is_open(haul.trip.ground) { haul.days == 0 }
  }

  claim every haul in result {
    if @is_open(haul.trip.ground) { haul.days == days_per_week - haul.trip.days_held }
  }

  // No small boat is out in a gale, and no boat loses a day to one that blows somewhere else.
  claim every haul in result {
    if gale is some(blowing) and (Int(haul.trip.ground) - Int(blowing.center)).abs() <= 1 {
      haul.trip.boat is :skarven | :havorn or haul.days + blowing.days <= 6
    } else {
      haul.days == 6 or not @is_open(haul.trip.ground)
    }
  }

  var fleet = Boat.all.filter_map(boat => Haul.new(try trips.planned(plan, week, boat, gale)))
  for day in 0..days_per_week {
    // So far, the hauls are those that were ordered, the books match them, and they keep the rule
    // about closures. No ground reopens, so a boat whose ground is open has lost no day to one.
    invariant are_as_planned(fleet, plan, week, gale)
    invariant every species: Species {
      @caught(species) == (old self).caught(species) + fleet.sum(haul => haul.weight(species))
    }

    invariant keep_to_closures_before(day, fleet, old self)
    invariant every haul in fleet {
      if @is_open(haul.trip.ground) { haul.days == free_days_before(day, haul) }
    }

    spec before = fleet
    proof week_rules.books_agree_with_hauls(day, fleet, old self, self)
    @fish_day(day, edit fleet, sea)
    proof week_rules.past_mornings_stand(day, before, fleet, old self)
  }

  fleet
}

// Every boat goes by the books as they stood in the morning, so none is favored by its place in the
// list.
fn Books.fish_day(edit self, day: Int, edit fleet: [Haul], sea: Sea) {
  // These claims are one day's share of those on `fish_week`, whose proof is built from them. A
  // boat fishes just if the morning's books let it, and catches what it did on its earlier days.
  claim every i in 0..fleet.size {
    fleet[i].trip == (old fleet)[i].trip
      and ((old fleet)[i].days == 0 or fleet[i].daily_catches == (old fleet)[i].daily_catches)
      and (fleet[i].is_from(sea) or not (old fleet)[i].is_from(sea))
      and fleet[i].days
        == (old fleet)[i].days + if (old self).lets_fish(fleet[i].trip, day) { 1 } else { 0 }
  }

  // An allowance that's gone loses no more.
  claim every species: Species {
    if (old self).is_used_up(species) { @caught(species) == (old self).caught(species) }
  }

  // The books gain just what the hauls do.
  claim every species: Species {
    @caught(species) - fleet.sum(haul => haul.weight(species))
      == (old self).caught(species) - (old fleet).sum(haul => haul.weight(species))
  }

  claim every boat: Boat {
    @earned(boat) - fleet.sum(haul => haul.pay_for(boat))
      == (old self).earned(boat) - (old fleet).sum(haul => haul.pay_for(boat))
  }

  // That's at most one day's catch, which never shrinks. This limits how far an allowance goes
  // over.
  claim every species: Species {
    0
      <= @caught(species) - (old self).caught(species)
      <= fleet.sum(haul => haul.daily_catch(species))
  }

  claim every species: Species {
    (old fleet).sum(haul => haul.daily_catch(species))
      <= fleet.sum(haul => haul.daily_catch(species))
  }

  morning = self
  for edit haul in fleet {
    invariant every boat: Boat {
      @earned(boat) - fleet.sum(each => each.pay_for(boat))
        == morning.earned(boat) - (old fleet).sum(each => each.pay_for(boat))
    }

    if morning.lets_fish(haul.trip, day) {
      haul.add_day(sea)
      @enter_day(haul)
    }
  }
}

// Monday is day 0.
fn Books.lets_fish(self, trip: Trip, day: Int) -> Bool {
  day >= trip.days_held and @is_open(trip.ground)
}

fn Books.enter_day(edit self, haul: Haul) {
  claim every species: Species {
    @caught(species) == (old self).caught(species) + haul.daily_catch(species)
  }

  claim every boat: Boat {
    @earned(boat)
      == (old self).earned(boat) + if boat == haul.trip.boat { haul.daily_earnings() } else { 0 }
  }

  for species in Species.all { @weights[Int(species)] += haul.daily_catch(species) }
  @earnings[Int(haul.trip.boat)] += haul.daily_earnings()
}
