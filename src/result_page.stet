// Draws the end of the season: the score, each boat's earnings and the fish that went uncaught.
import extra/tui { Frame }
import ./fishery { Boat, Species }
import ./look { danger, faint, good, money, plain, put_right, strong }
import ./seasons { Season, living }

const good_score = 950_000
const great_score = 1_150_000

const amount_edge = 15
const bar_column = 17
const kroner_per_cell = 30_000

const keys: [(Str, Str)] = [
  ("r", "play again"),
  ("n", "new season"),
  ("Esc", "look at the table"),
  ("q", "quit"),
]

pub fn draw(season: Season) -> Frame {
  var page = Frame.new((look.columns, look.rows))
  books = season.books
  look.put_rule(edit page, 0, "{season.title()} is over")
  page.put(0, 2, verdict(season), if season.is_won() { good } else { danger })
  page.put(0, 3, "Your score is {books.score().with_commas()} kr", strong)
  page.append(", which is what {books.poorest_boat().title} earned.", plain)

  draw_earnings(edit page, 5, season)
  look.put_rule(edit page, 14, "What was left of the allowances")
  for species in Species.all {
    page.put(0, 16 + Int(species), species.title, plain)
    page.put(9, 16 + Int(species), leftovers(season, species), plain)
  }

  look.put_keys(edit page, keys)
  page
}

fn verdict(season: Season) -> Text {
  if not season.is_won() {
    poor = Boat.all.count(boat => season.books.earned(boat) < living)
    return "{poor} of the {Boat.all.size} crews didn't make a living."
  }

  "Every crew made a living. " + praise(season.books.score())
}

fn praise(score: Int) -> Text {
  if score >= great_score { return "They'll talk about this season for years." }
  if score >= good_score {
    return "It was a good season. A great one pays {money(great_score)}."
  }

  "A good season would pay them all {money(good_score)}."
}

fn draw_earnings(edit page: Frame, top: Int, season: Season) {
  look.put_rule(edit page, top, "Earnings")
  living_column = bar_column + living / kroner_per_cell - 1
  page.put(living_column, top + 1, "┌ a living, {money(living)}", faint)
  for boat in Boat.all {
    row = top + 2 + Int(boat)
    earned = season.books.earned(boat)
    page.put(0, row, boat.title, plain)
    put_right(edit page, amount_edge, row, money(earned), strong)
    page.put(living_column, row, "│", faint)

    // A loss has no bar, and a fortune runs off the page.
    bar = "▇".repeat(max(earned, 0) / kroner_per_cell)
    page.put(bar_column, row, bar, if earned >= living { good } else { danger })
  }
}

fn leftovers(season: Season, species: Species) -> Text {
  if season.reports.find_where(report => report.used_up(species)) is some(week) {
    return "Nothing. It ran out in week {week + 1}."
  }

  left = season.books.left(species)
  "{look.weight(species, left)}, which would have sold for {money(left * species.price)}"
}

expect praise(949_999).contains("would pay") and praise(950_000).contains("was a good season")
expect praise(1_150_000).contains("for years")
