// The table of boats by week, which the player fills in.
import ./fishery { Boat, Ground, Net, Week, boat_count, week_count }

// A boat with no ground stays in port. It keeps its net, so that one key sends it out again.
pub data Order { ground: Ground?, net: Net }

// One week's orders, in the order of `Boat.all`.
pub type Orders = [Order; boat_count]

pub data Plan { weeks: [Orders; week_count] }

// Every boat fishes its home ground with its usual net, all season.
pub fn Plan.habitual() -> Plan {
  var orders = [Order { ground: none, net: :gillnet }; boat_count]
  for boat in Boat.all {
    orders[Int(boat)] = Order { ground: boat.home, net: boat.usual_net }
  }

  Plan { weeks: [orders; week_count] }
}

pub fn Plan.order(self, week: Week, boat: Boat) -> Order { @weeks[week][Int(boat)] }

pub fn Plan.set(edit self, week: Week, boat: Boat, order: Order) { @weeks[week][Int(boat)] = order }
