// Opens a page of any season, without the keys that would lead there.
pub fn app_showing(season: Season, page: Page, week: Week = 0, boat: Boat = :terna) -> App {
  App { season, outlook: season.outlook(), page, week, boat }
}
