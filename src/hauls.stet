// What a trip really brought up.
import ./fishery { Boat, Days, Species, species_count }
import ./seas { Sea }
import ./trips { Trip }

pub type Haul {
  pub readonly trip: Trip,
  pub readonly daily_catches: [Size; species_count] = [0; species_count],
  pub readonly days: Days = 0,
}
  // A trip never catches a species that isn't found on its ground.
  claim every species: Species {
    @trip.ground.holds(species) or @daily_catches[Int(species)] == 0
  }
  // A boat that never fished brings home nothing that could give the sea away.
  claim every species: Species { @days > 0 or @daily_catches[Int(species)] == 0 }

// The trip as it leaves port, with no days fished yet.
pub fn Haul.new(trip: Trip) -> Haul { Haul { trip } }

// Every day of a trip brings up the same catch, so only the first has to look at the sea.
pub fn Haul.add_day(edit self, sea: Sea) {
  claim @trip == old @trip and @days == old @days + 1
  claim if old @days > 0 { @daily_catches == old @daily_catches }
  claim if (old self).is_from(sea) { @is_from(sea) }

  if @days == 0 {
    for species in Species.all {
      @daily_catches[Int(species)] = sea.daily_catch(@trip, species)
    }
  }

  @days += 1
}

// Whether this sea gives the catch that was seen. A haul of no days could be from any sea.
pub spec fn Haul.is_from(self, sea: Sea) -> Bool {
  every species: Species {
    @days == 0 or @daily_catch(species) == sea.daily_catch(@trip, species)
  }
}

pub fn Haul.daily_catch(self, species: Species) -> Size { @daily_catches[Int(species)] }

pub fn Haul.daily_earnings(self) -> Int { @trip.daily_earnings(species => @daily_catch(species)) }

// Whether a closure cost the boat a day that it could otherwise have fished.
pub fn Haul.is_cut_short(self) -> Bool { @days < @trip.possible_days() }

pub fn Haul.weight(self, species: Species) -> Int { @days * @daily_catch(species) }

pub fn Haul.earnings(self) -> Int {
  claim result == @pay_for(@trip.boat)

  // All that it caught is sold, and it pays its costs only for the days that it fished.
  claim result
    == Species.all.sum(species => @weight(species) * species.price) - @days * @trip.daily_cost()

  @days * @daily_earnings()
}

// A boat is paid for its own hauls alone.
pub spec fn Haul.pay_for(self, boat: Boat) -> Int {
  if @trip.boat == boat { @days * @daily_earnings() } else { 0 }
}
