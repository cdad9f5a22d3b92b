// The state of the interface, and what the player can do to it. Nothing here knows about the
// screen.
import ./fishery { Boat, Ground, Net, Week, boat_count, week_count }
import ./plans { Order, Plan }

pub type App {
  pub readonly plan: Plan = Plan.habitual(),
  // The selected cell of the table.
  pub readonly boat: Boat = :terna,
  pub readonly week: Week = 0,
}

pub fn App.new() -> App { App {} }

pub fn App.selected_order(self) -> Order { @plan.order(@week, @boat) }

// The selection stops at the table's edges.
pub fn App.move_by(edit self, weeks: i8, boats: i8) {
  @week = (@week + weeks).clamp(0, week_count - 1)
  @boat = Boat.all[(Int(@boat) + boats).clamp(0, boat_count - 1)]
}

// With no ground, the boat stays in port.
pub fn App.choose_ground(edit self, ground: Ground?) {
  @plan.set(@week, @boat, Order { ..@selected_order(), ground })
}

pub fn App.choose_net(edit self, net: Net) {
  @plan.set(@week, @boat, Order { ..@selected_order(), net })
}

// Gives the selected boat the same order for the rest of the season.
pub fn App.fill_row(edit self) {
  order = @selected_order()
  for week in @week..week_count { @plan.set(week, @boat, order) }
}
