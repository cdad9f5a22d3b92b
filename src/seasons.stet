// One season, from the first plan to the final score. The real sea, and the gales that haven't been
// announced, are private to this module.
import random
import ./accounts { Books }
import ./charts { Chart, count_fished, leaves_possible }
import ./fishery { Boat, Ground, Percent, Species, Week, week_count }
import ./gales { Gale, Weather, weather_rng }
import ./hauls { Haul }
import ./plans { Plan }
import ./projections { Outlook, project }
import ./seas { Estimate, Sea, stock_bounds }
import ./trips
import ./week_rules { are_as_planned, keep_to_closures }

// What a boat has to earn in a season for its crew to live on.
pub const living = 750_000

// A season's number seeds its sea and its gales, so it can be played again. Projections are seeded
// with 0, so a season with that number would have its real sea among the imagined ones.
pub type SeasonNumber = Int where it >= 1, "must be 1 or more"

// The numbers are kept short, so that one is easy to pass on.
pub fn random_season_number() -> SeasonNumber { 1 + Random.below(99_999) }

pub type Season {
  pub readonly number: SeasonNumber,
  sea: Sea,
  // A calm season has none.
  weather: Weather?,
  pub readonly plan: Plan,
  pub readonly books: Books,
  pub readonly chart: Chart,
  pub readonly reports: List<Report>,
}
  claim @reports.size <= week_count
  // The estimates never rule out the truth.
  claim @chart.allows(@sea)
  // The estimates are just the stocks that the reported hauls leave possible, so they hold all that
  // the fleet has seen and nothing that it hasn't.
  claim every ground: Ground {
    every species: Species {
      every stock: Percent {
        @chart.stock(ground, species).has(stock)
          == (stock_bounds(species).has(stock) and every report in @reports {
            every haul in report.hauls { leaves_possible(haul, ground, species, stock) }
          })
      }
    }
  }
  claim every ground: Ground {
    @chart.haul_count(ground) == @reports.sum(report => count_fished(report.hauls, ground))
  }
  // The allowances are charged for all the fish in the reports, and for nothing else.
  claim every species: Species {
    @books.caught(species) == @reports.sum(report => report.weight(species))
  }
  // Each boat has earned what its hauls in the reports paid, and nothing else.
  claim every boat: Boat {
    @books.earned(boat) == @reports.sum(report => report.pay_for(boat))
  }
  // The reports hold the trips that the plan ordered, and what they caught in the real sea.
  claim every week, report in @reports {
    are_as_planned(report.hauls, @plan, week, report.gale)
      and every haul in report.hauls { haul.is_from(@sea) }
  }
  // Each week began with the books as the one before left them, and added its own catch to them.
  claim every week, report in @reports {
    report.books_before == if week == 0 { Books.new() } else { @reports[week - 1].books_after }
  }
  claim @books == if @reports.last() is some(report) { report.books_after } else { Books.new() }
  claim every report in @reports {
    every species: Species {
      report.books_after.caught(species)
        == report.books_before.caught(species) + report.weight(species)
    }
  }
  // Each week had the gale that was drawn for it, unless it began with every ground closed.
  claim every week, report in @reports {
    report.gale
      == if Ground.all.any(ground => report.books_before.is_open(ground)) {
        @weather?.secret_gale(week)
      } else {
        none
      }
  }
  // On no day did a boat fish a closed ground or in a gale, and nothing else kept one from fishing.
  claim every report in @reports { keep_to_closures(report.hauls, report.books_before) }
  // Nothing changes the sea, the gales or a played week, or widens an estimate.
  claim every method { @continues(old self) }

// Whether this is the same season as `earlier`, with no played week changed or taken back, and no
// estimate widened.
pub spec fn Season.continues(self, earlier: Season) -> Bool {
  @number == earlier.number
    and @sea == earlier.sea
    and @weather == earlier.weather
    and earlier.reports.is_prefix_of(@reports)
    and (every week in 0..earlier.reports.size { @plan.weeks[week] == earlier.plan.weeks[week] })
    and @chart.is_within(earlier.chart)
}

// A week that has been played.
pub data Report {
  gale: Gale?,
  hauls: List<Haul>,
  chart_before: Chart,
  books_before: Books,
  books_after: Books,
}

// Returns none if the plan kept the boat in port.
pub fn Report.haul_of(self, boat: Boat) -> Haul? {
  @hauls.first_where(haul => haul.trip.boat == boat)
}

// Whether the species' allowance ran out during this week.
pub fn Report.used_up(self, species: Species) -> Bool {
  @books_after.is_used_up(species) and not @books_before.is_used_up(species)
}

spec fn Report.weight(self, species: Species) -> Int { @hauls.sum(haul => haul.weight(species)) }

spec fn Report.pay_for(self, boat: Boat) -> Int { @hauls.sum(haul => haul.pay_for(boat)) }

pub data AlreadyPlayed { week: Week }

pub fn Season.new(number: SeasonNumber, has_gales: Bool = false) -> Season {
  claim result.has_gales() == has_gales

  var rng = random.new(number), gale_rng = weather_rng(number)
  sea = Sea.draw(edit rng, (_, species) => Estimate { bounds: stock_bounds(species) })
  Season {
    number,
    sea,
    weather: if has_gales { Weather.draw(edit gale_rng) } else { none },
    plan: Plan.habitual(),
    books: Books.new(),
    chart: Chart.new(),
    reports: [],
  }
}

// Another go at this season, from week 1 and with the plan as it stands.
pub fn Season.again(self) -> Season {
  Season { ..self, books: Books.new(), chart: Chart.new(), reports: [] }
}

// Only the plan carries over. Whatever has happened since a season was started by its number,
// another go is just that start, with the plan put in.
pub proof fn only_the_plan_carries_over(number: SeasonNumber, has_gales: Bool, later: Season) {
  claim if Season.new(number, has_gales) returns start {
    if later.continues(start) { later.again() == Season { ..start, plan: later.plan } }
  }
}

pub fn Season.has_gales(self) -> Bool { @weather is not none }

pub fn Season.title(self) -> Text {
  if @has_gales() { "Season {@number} with gales" } else { "Season {@number}" }
}

// Returns none when the season is over.
pub fn Season.next_week(self) -> Week? { Week.of(@reports.size) }

// The next week's gale, which is the only one ahead that the player may know.
pub fn Season.announced_gale(self) -> Gale? {
  claim (result is not none)
    == (@has_gales() and not @is_over() and Ground.all.any(ground => @books.is_open(ground)))

  (try @weather).announce(try @next_week(), @books.is_every_ground_closed())
}

// Whether the announced gale will hold the boat in this week, as the plan stands.
pub fn Season.will_hold(self, week: Week, boat: Boat) -> Bool {
  if @next_week() != week { return false }
  trips.planned(@plan, week, boat, @announced_gale()) is some(trip) and trip.days_held > 0
}

pub fn Season.is_over(self) -> Bool { @next_week() is none }

pub fn Season.is_played(self, week: Week) -> Bool { week < @reports.size }

pub fn Season.has_fished(self, ground: Ground) -> Bool { @chart.haul_count(ground) > 0 }

pub fn Season.is_won(self) -> Bool {
  claim result
    == (@reports.size == week_count and every boat: Boat { @books.earned(boat) >= living })

  @is_over() and @books.score() >= living
}

// What the fleet has to earn for each kilogram of redfish that's left, on average, to give every
// crew a living. Returns none if a crew is short of one, and the redfish is gone.
pub fn Season.needed_worth(self) -> Int? {
  claim (result == 0) == every boat: Boat { @books.earned(boat) >= living }
  claim (result is none) == (@shortfall() > 0 and @books.left(:redfish) <= 0)

  // It's enough, and a krone less isn't.
  claim if result is some(worth) and worth != 0 {
    (worth - 1) * @books.left(:redfish) < @shortfall() <= worth * @books.left(:redfish)
  }

  lacking = Boat.all.sum(boat => max(living - @books.earned(boat), 0))
  if lacking == 0 { return 0 }
  if @books.is_used_up(:redfish) { return none }
  lacking.ceil_div(@books.left(:redfish))
}

// What the crews still lack. One crew's surplus is no help to another.
spec fn Season.shortfall(self) -> Int {
  Boat.all.sum(boat => if @books.earned(boat) < living { living - @books.earned(boat) } else { 0 })
}

pub fn Season.outlook(self) -> Outlook {
  project(@plan, @reports.size, @books, @chart, @announced_gale())
}

// Two fleets with the same plan, the same hauls and the same gale drawn for the next week have the
// same estimates, and get the same announcement and projection, however their seas and their later
// gales differ.
pub proof fn outlook_ignores_the_sea(a: Season, b: Season) {
  require a.plan == b.plan and a.reports.size == b.reports.size
  require every week in 0..a.reports.size { a.reports[week].hauls == b.reports[week].hauls }
  require if a.next_week() is some(week) {
    a.weather?.secret_gale(week) == b.weather?.secret_gale(week)
  }

  claim a.books == b.books and a.chart == b.chart and a.announced_gale() == b.announced_gale()
  claim if a.outlook() returns first {
    if b.outlook() returns second { first == second }
  }

  prove every species: Species { a.books.caught(species) == b.books.caught(species) }
  prove every boat: Boat { a.books.earned(boat) == b.books.earned(boat) }

  charts.same_chart(a.chart, b.chart)
}

// Adopts another plan, unless it differs in a week that has been played.
pub fn Season.revise(edit self, plan: Plan) {
  claim succeeds == every week in 0..@reports.size { plan.weeks[week] == (old @plan).weeks[week] }
  claim identical(self, if succeeds { Season { ..old self, plan } } else { old self })

  for week in 0..@reports.size {
    if plan.weeks[week] != @plan.weeks[week] { fail AlreadyPlayed { week } }
  }

  @plan = plan
}

// Returns the week that was played.
pub fn Season.play_week(edit self) -> Week {
  require not @is_over()

  // It adds one report, with the gale and the estimates that the player was shown. `continues` says
  // that the earlier reports stay.
  claim result == old @reports.size
  claim @reports.size == result + 1
  claim @plan == old @plan
  claim @reports[result].gale == (old self).announced_gale()
  claim @reports[result].chart_before == old @chart

  week = @reports.size
  books_before = @books
  chart_before = @chart
  gale = @announced_gale()
  hauls = @books.fish_week(@plan, week, @sea, gale)
  for at, haul in hauls {
    invariant @chart.allows(@sea) and @chart.is_learned_from(chart_before, hauls[..at])
    invariant every ground: Ground {
      @chart.haul_count(ground)
        == chart_before.haul_count(ground) + count_fished(hauls[..at], ground)
    }

    @chart.learn(haul)
  }

  @reports.push(Report { gale, hauls, chart_before, books_before, books_after: @books })
  week
}

pub fn Season.play_to_end(edit self) {
  claim @is_over() and @plan == old @plan

  while not @is_over() { _ = @play_week() }
}
