// The rules that a week's hauls keep, as terms for the claims in accounts.stet and seasons.stet.
// None of this runs. It's written apart from the code that fishes, so that no slip can change both.
import ./accounts { Books }
import ./fishery { Boat, Ground, Species, Week, days_per_week }
import ./gales { Gale }
import ./hauls { Haul }
import ./plans { Plan }
import ./trips

// Whether each boat that was to sail made the trip that the plan ordered, once, and no other did.
pub spec fn are_as_planned(hauls: [Haul], plan: Plan, week: Week, gale: Gale?) -> Bool {
  (every haul in hauls { trips.planned(plan, week, haul.trip.boat, gale) == haul.trip })
    and every boat: Boat {
      hauls.count(haul => haul.trip.boat == boat)
        == if plan.order(week, boat).ground is none { 0 } else { 1 }
    }
}

// Whether each boat fished on just those days when no gale held it, and every species on its ground
// had allowance left in the morning. `monday` is the books as the week began.
pub spec fn keep_to_closures(hauls: [Haul], monday: Books) -> Bool {
  every haul in hauls {
    haul.trip.days_held + haul.days <= days_per_week and every day in 0..days_per_week {
      fished_on(day, haul)
        == (day >= haul.trip.days_held and was_open(haul.trip.ground, day, hauls, monday))
    }
  }
}

// No ground ever reopens, so a haul's days come one after another, once the gale has let it go.
spec fn fished_on(day: Int, haul: Haul) -> Bool {
  haul.trip.days_held <= day < haul.trip.days_held + haul.days
}

// On how many of the days before this one no gale held the boat.
pub spec fn free_days_before(day: Int, haul: Haul) -> Int { max(day - haul.trip.days_held, 0) }

spec fn was_open(ground: Ground, day: Int, hauls: [Haul], monday: Books) -> Bool {
  every species: Species {
    ground.reputation(species) == 0
      or monday.caught(species) + caught_before(day, hauls, species) < species.allowance
  }
}

spec fn caught_before(day: Int, hauls: [Haul], species: Species) -> Int {
  hauls.sum(haul => weight_before(day, haul, species))
}

spec fn weight_before(day: Int, haul: Haul, species: Species) -> Int {
  min(haul.days, free_days_before(day, haul)) * haul.daily_catch(species)
}

// The rest of this file proves `keep_to_closures`, a day at a time.

// What `keep_to_closures` says of the days before this one, while the week is still being fished.
pub spec fn keep_to_closures_before(day: Int, hauls: [Haul], monday: Books) -> Bool {
  every haul in hauls {
    haul.days <= free_days_before(day, haul) and every past in 0..day {
      fished_on(past, haul)
        == (past >= haul.trip.days_held and was_open(haul.trip.ground, past, hauls, monday))
    }
  }
}

// The rule finds out from the hauls whether a ground was open, and the boats go by the books. On
// the morning that the hauls have reached, the two agree.
pub proof fn books_agree_with_hauls(day: Int, hauls: [Haul], monday: Books, morning: Books) {
  require every haul in hauls { haul.days <= free_days_before(day, haul) }
  require every species: Species {
    morning.caught(species) == monday.caught(species) + hauls.sum(haul => haul.weight(species))
  }

  claim every ground: Ground {
    was_open(ground, day, hauls, monday) == morning.is_open(ground)
  }

  prove every species: Species {
    caught_before(day, hauls, species) == hauls.sum(haul => haul.weight(species))
  }
}

// A day's fishing doesn't change which grounds were open on that morning, or on any before it.
pub proof fn past_mornings_stand(day: Int, before: [Haul], after: [Haul], monday: Books) {
  require before.size == after.size
  require every i in 0..after.size { is_carried_on(day, before[i], after[i]) }

  claim every past in 0..=day {
    every ground: Ground {
      was_open(ground, past, after, monday) == was_open(ground, past, before, monday)
    }
  }

  // Each haul had caught as much by each of those mornings.
  prove every past in 0..=day {
    every i in 0..after.size {
      every species: Species {
        weight_before(past, after[i], species) == weight_before(past, before[i], species)
      }
    }
  }

  // So had the whole fleet, and that's all that decides whether a ground was open.
  prove every past in 0..=day {
    every species: Species {
      caught_before(past, after, species) == caught_before(past, before, species)
    }
  }
}

// Whether `after` is the same haul as `before`, with this day added or with nothing added.
spec fn is_carried_on(day: Int, before: Haul, after: Haul) -> Bool {
  after.trip == before.trip
    and (before.days == 0 or after.daily_catches == before.daily_catches)
    and (after.days == before.days
      or (after.days == before.days + 1 and before.days == free_days_before(day, before)))
}
