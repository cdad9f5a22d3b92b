// What a trip really brought up.
import ./fishery { Species, species_count }
import ./seas { Sea }
import ./trips { Trip }

// Monday to Saturday.
pub const days_per_week = 6

pub type Days = Int where 0 <= it <= days_per_week

pub type Haul {
  pub readonly trip: Trip,
  pub readonly daily_catches: [Size; species_count],
  pub days: Days,
}
  // A trip never catches a species that isn't found on its ground.
  claim every species: Species {
    @trip.ground.holds(species) or @daily_catches[Int(species)] == 0
  }

// The trip as it leaves port, with no days fished yet.
pub fn Haul.new(trip: Trip, sea: Sea) -> Haul {
  claim result.trip == trip and result.days == 0 and result.is_from(sea)

  var daily_catches: [Size; species_count] = [0; species_count]
  for species in Species.all { daily_catches[Int(species)] = sea.daily_catch(trip, species) }
  Haul { trip, daily_catches, days: 0 }
}

pub spec fn Haul.is_from(self, sea: Sea) -> Bool {
  every species: Species { @daily_catch(species) == sea.daily_catch(@trip, species) }
}

pub fn Haul.daily_catch(self, species: Species) -> Size { @daily_catches[Int(species)] }

pub fn Haul.daily_earnings(self) -> Int { @trip.daily_earnings(species => @daily_catch(species)) }

pub fn Haul.is_cut_short(self) -> Bool { @days < days_per_week }

pub fn Haul.weight(self, species: Species) -> Int { @days * @daily_catch(species) }

pub fn Haul.earnings(self) -> Int { @days * @daily_earnings() }
