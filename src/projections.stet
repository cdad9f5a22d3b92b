// Projects the rest of the season by playing the plan in many imagined seas, by the same rules as
// the real one. Each is drawn from the chart, and this module is never given the real sea, or
// any gale but the one that has been announced.
import random
import ./accounts { Books }
import ./charts { Chart }
import ./fishery { Boat, Species, Week, boat_count, species_count, week_count }
import ./gales { Gale, Weather, weather_rng }
import ./plans { Plan }
import ./seas { Sea }

// Every season starts with the same seas, so there have to be enough that no plan finds a flaw in
// them.
const sea_count = 500

// A range leaves out this many outcomes at each end, so about nine seasons in ten fall inside it.
const outliers = 24

// The seed never changes, so a projection moves only when the plan, the chart or the gale does.
const imagination_seed = 0

pub data Range { low: Int, middle: Int, high: Int }

// The chance of something, in percent, rounded down.
pub type Odds = Int where 0 <= it <= 100

// Each figure is for the end of the season, and includes the weeks that have been played.
pub type Outlook { futures: List<Future> } where futures.size == sea_count

// The rest of the season in one imagined sea. The arrays are only filled in for the weeks ahead.
data Future {
  books: Books,
  redfish_left: [Int; week_count] = [0; week_count],
  is_cut_short: [[Bool; boat_count]; week_count] = [[false; boat_count]; week_count],
}

// `gale` is the next week's. If there's none, the season is calm or the fishing is over, so no
// later ones are imagined.
pub fn project(plan: Plan, weeks_played: Size, books: Books, chart: Chart, gale: Gale?) -> Outlook {
  var rng = random.new(imagination_seed), gale_rng = weather_rng(imagination_seed)
  var futures = List<Future>()
  for _ in 0..sea_count {
    sea = Sea.draw(edit rng, (ground, species) => chart.estimate(ground, species))
    weather = gale.map(announced => Weather.draw(edit gale_rng).with_gale(weeks_played, announced))
    futures.push(play_out(plan, weeks_played, books, sea, weather))
  }

  Outlook { futures }
}

fn play_out(plan: Plan, weeks_played: Size, books: Books, sea: Sea, weather: Weather?) -> Future {
  var future = Future { books }
  for week in weeks_played..week_count {
    gale = weather?.announce(week, future.books.is_every_ground_closed())
    for haul in future.books.fish_week(plan, week, sea, gale) {
      future.is_cut_short[week][Int(haul.trip.boat)] = haul.is_cut_short()
    }

    future.redfish_left[week] = future.books.left(:redfish)
  }

  future
}

pub fn Outlook.range_of(self, measure: fn(Books) -> Int) -> Range {
  likely_range(@futures.map(future => measure(future.books)))
}

pub fn Outlook.odds_of(self, happens: fn(Books) -> Bool) -> Odds {
  odds(@futures.count(future => happens(future.books)))
}

// The chance that a closed ground costs this boat a day or more that it could otherwise have
// fished, in a week that's still ahead.
pub fn Outlook.odds_of_closure(self, week: Week, boat: Boat) -> Odds {
  odds(@futures.count(future => future.is_cut_short[week][Int(boat)]))
}

// What's left after a week that's still ahead.
pub fn Outlook.redfish_left(self, week: Week) -> Range {
  likely_range(@futures.map(future => future.redfish_left[week]))
}

fn odds(count: Size) -> Odds { 100 * count / sea_count }

fn likely_range(take outcomes: List<Int>) -> Range {
  require outcomes.size == sea_count

  outcomes.sort()
  Range {
    low: outcomes[outliers],
    middle: outcomes[sea_count / 2],
    high: outcomes[sea_count - 1 - outliers],
  }
}
