// The gales, which hold boats in port for the first days of a week.
import random { Rng }
import ./fishery { Boat, Days, Ground, Week, ground_count, week_count }

const shortest_gale = 3
const longest_gale = 6

pub type GaleDays = Int where shortest_gale <= it <= longest_gale

// It blows from Monday, on its center and on the grounds on either side.
pub data Gale { center: Ground, days: GaleDays }

// Every gale is equally likely.
fn Gale.draw(edit rng: Rng) -> Gale {
  center = Ground.all[rng.below(ground_count)]
  Gale { center, days: shortest_gale + rng.below(longest_gale - shortest_gale + 1) }
}

fn Gale.first_ground(self) -> Ground { Ground.all[max(Int(@center) - 1, 0)] }

fn Gale.last_ground(self) -> Ground { Ground.all[min(Int(@center) + 1, ground_count - 1)] }

pub fn Gale.title(self) -> Text {
  "Gale: {@first_ground().title} to {@last_ground().title}, {@days} days"
}

// How many days the gale holds a boat that's ordered to this ground.
pub fn Gale.days_held(self, boat: Boat, ground: Ground) -> Days {
  claim (result > 0) == (-1 <= Int(ground) - Int(@center) <= 1)
  claim result == 0 or result == if boat is :skarven | :havorn { @days / 2 } else { @days }

  if not (Int(@first_ground()) <= Int(ground) <= Int(@last_ground())) { return 0 }
  if boat.is_big { @days / 2 } else { @days }
}

// A season's gales. They're drawn ahead, so no plan can change them.
pub type Weather { gales: [Gale; week_count] }

// A sea is drawn from its seed's stream 0. With a stream of their own, the gales neither change the
// sea nor tell anything about it.
pub fn weather_rng(seed: Int) -> Rng { random.stream(seed, 1) }

pub fn Weather.draw(edit rng: Rng) -> Weather {
  var gales = [Gale { center: :rost, days: shortest_gale }; week_count]
  for edit gale in gales { gale = Gale.draw(edit rng) }
  Weather { gales }
}

// This gives any week's gale, announced or not, so a claim in main.stet limits who may reach it.
pub fn Weather.secret_gale(self, week: Week) -> Gale { @gales[week] }

// Gives out a week's gale as that week begins. Once every ground is closed, there are no more.
pub fn Weather.announce(self, week: Week, is_every_ground_closed: Bool) -> Gale? {
  if is_every_ground_closed { none } else { @secret_gale(week) }
}

pub fn Weather.with_gale(take self, week: Week, gale: Gale) -> Weather {
  @gales[week] = gale
  self
}
