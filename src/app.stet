// The state of the interface, and what the player can do to it. Nothing here knows about the
// screen.
import ./fishery { Boat, Ground, Net, Week, boat_count, week_count }
import ./plans { Order, Plan }
import ./projections { Outlook }
import ./seasons { Refusal, Season }

pub type Page = planner | haul(Week)

pub type App {
  pub readonly season: Season,
  // This is the season's outlook, kept so that it isn't worked out again for every frame.
  pub readonly outlook: Outlook,
  pub readonly page: Page = :planner,
  // The selected cell of the table.
  pub readonly boat: Boat = :terna,
  pub readonly week: Week = 0,
  // Why the last key did nothing.
  pub readonly refusal: Refusal? = none,
}

pub fn App.new(seed: Int) -> App {
  season = Season.new(seed)
  App { season, outlook: season.outlook() }
}

pub fn App.selected_order(self) -> Order { @season.plan.order(@week, @boat) }

// The selection stops at the table's edges.
pub fn App.move_by(edit self, weeks: i8, boats: i8) {
  @week = (@week + weeks).clamp(0, week_count - 1)
  @boat = Boat.all[(Int(@boat) + boats).clamp(0, boat_count - 1)]
  @refusal = none
}

// With no ground, the boat stays in port.
pub fn App.choose_ground(edit self, ground: Ground?) {
  @give_order(Order { ..@selected_order(), ground }, until: @week)
}

pub fn App.choose_net(edit self, net: Net) {
  @give_order(Order { ..@selected_order(), net }, until: @week)
}

// Gives the selected boat the same order for the rest of the season.
pub fn App.fill_row(edit self) { @give_order(@selected_order(), until: week_count - 1) }

fn App.give_order(edit self, order: Order, until: Week) {
  var plan = copy @season.plan
  for week in @week..=until { plan.set(week, @boat, order) }
  @adopt(plan)
}

fn App.adopt(edit self, plan: Plan) {
  @season.revise(plan) catch refusal {
    @refusal = refusal
    return
  }

  @refusal = none
  @outlook = @season.outlook()
}

pub fn App.play_week(edit self) {
  played = @season.play_week() catch refusal {
    @refusal = refusal
    return
  }

  @refusal = none
  @outlook = @season.outlook()
  @page = :haul(played)
  @week = @season.next_week() else played
}

pub fn App.close_page(edit self) { @page = :planner }
