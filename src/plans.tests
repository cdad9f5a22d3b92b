// Plans that the tests share.

// Gives each boat one order for the whole season.
pub fn steady_plan(order_of: fn(Boat) -> Order) -> Plan {
  var plan = Plan.habitual()
  for boat in Boat.all {
    order = order_of(boat)
    for week in 0..week_count { plan.set(week, boat, order) }
  }

  plan
}

// `grounds` has each boat's, in the order of `Boat.all`.
pub fn staying_on(grounds: [Ground], net: Net) -> Plan {
  steady_plan(boat => Order { ground: grounds[Int(boat)], net })
}

pub fn all_at_home_with(net: Net) -> Plan { steady_plan(boat => Order { ground: boat.home, net }) }

pub fn all_in_port() -> Plan { steady_plan(_ => Order { ground: none, net: :seine }) }
