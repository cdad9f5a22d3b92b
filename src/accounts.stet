// The fleet's books: what has been counted against the shared allowances, and what each boat has
// earned. They decide which grounds are open.
import ./fishery { Boat, Ground, Species, Week, boat_count, species_count }
import ./hauls { Haul, days_per_week }
import ./plans { Plan }
import ./seas { Sea }
import ./trips

pub type Books {
  weights: [Size; species_count] = [0; species_count],
  earnings: [Int; boat_count] = [0; boat_count],
}

pub fn Books.new() -> Books { Books {} }

pub fn Books.caught(self, species: Species) -> Size { @weights[Int(species)] }

pub fn Books.earned(self, boat: Boat) -> Int { @earnings[Int(boat)] }

// This is negative if the last day's catch went over.
pub fn Books.left(self, species: Species) -> Int { species.allowance - @caught(species) }

pub fn Books.is_used_up(self, species: Species) -> Bool { @left(species) <= 0 }

pub fn Books.is_open(self, ground: Ground) -> Bool {
  not Species.all.any(species => ground.holds(species) and @is_used_up(species))
}

pub fn Books.poorest_boat(self) -> Boat {
  var poorest = Boat.all[0]
  for boat in Boat.all {
    if @earned(boat) < @earned(poorest) { poorest = boat }
  }

  poorest
}

pub fn Books.score(self) -> Int { @earned(@poorest_boat()) }

// Plays one week of the plan in this sea, and returns a haul for each boat that was to sail.
pub fn Books.fish_week(edit self, plan: Plan, week: Week, sea: Sea) -> List<Haul> {
  var fleet = Boat.all.filter_map(boat => Haul.new(try trips.planned(plan, week, boat), sea))
  for _ in 0..days_per_week { @fish_day(edit fleet) }
  fleet
}

// Every boat goes by the books as they stood in the morning, so none is favored by its place in the
// list.
fn Books.fish_day(edit self, edit fleet: [Haul]) {
  morning = self
  for edit haul in fleet {
    if morning.is_open(haul.trip.ground) {
      haul.days += 1
      @enter_day(haul)
    }
  }
}

fn Books.enter_day(edit self, haul: Haul) {
  for species in Species.all { @weights[Int(species)] += haul.daily_catch(species) }
  @earnings[Int(haul.trip.boat)] += haul.daily_earnings()
}
