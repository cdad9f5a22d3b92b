import ./seasons { Report, twin_season }

// Opens a page of any season, without the keys that would lead there.
pub fn app_showing(season: Season, page: Page, week: Week = 0, boat: Boat = :terna) -> App {
  App { season, outlook: season.outlook(), page, week, boat }
}

// The same game so far in another sea, which gives the hauls in these reports. The scores
// so far are put under its number too.
pub fn twin_app(state: App, number: SeasonNumber, reports: [Report]) -> App {
  season = twin_season(state.season, number, reports)
  scores = state.scores.map(score => Score { ..score, season_title: season.title() })
  App { ..state, season, scores }
}

pub fn without_scores(state: App) -> App { App { ..state, scores: [] } }
