import ./fishery { Boat, Net }
import ./seas { sea_of }

const trawl_at_egga = Trip { week: 0, boat: :krykkja, ground: :egga, net: :trawl, neighbors: 0 }

fn fished(trip: Trip, sea: Sea, days: Int = 1) -> Haul {
  var haul = Haul.new(trip)
  for _ in 0..days { haul.add_day(sea) }
  haul
}

test "a catch rules out the stocks that no luck could explain" {
  stock = Bounds { low: 20, high: 180 }
  luck = Bounds { low: 60, high: 140 }
  expect narrowed(stock, 1000, luck, 420) == Bounds { low: 30, high: 70 }
  expect narrowed(stock, 1000, luck, 2520) == Bounds { low: 180, high: 180 }
  expect narrowed(stock, 0, luck, 0) == stock
}

test "a haul teaches about its own ground alone" {
  var chart = Chart.new()
  chart.learn(fished(trawl_at_egga, sea_of(1)))
  for ground in Ground.all {
    expect (chart.stock(ground, :redfish) != stock_bounds(:redfish)) == (ground == :egga)
  }
}

test "the chart keeps just the stocks that some luck could explain" (
  seed: Int,
  trip: Trip,
  species: Species,
) {
  haul = fished(trip, sea_of(seed))
  var chart = Chart.new()
  chart.learn(haul)

  usual = trip.usual_catch(species)
  spread = species.luck_spread
  for stock in 100 - species.stock_spread..=100 + species.stock_spread {
    least = usual * stock * (100 - spread) / 10_000
    most = usual * stock * (100 + spread) / 10_000
    expect chart.stock(trip.ground, species).has(stock)
      == (least <= haul.daily_catch(species) <= most)
  }
}

test "many hauls close in on the real stock" {
  sea = sea_of(each(1..=10))
  var chart = Chart.new()
  for week in 0..8 {
    for boat in Boat.all {
      chart.learn(fished(Trip { ..trawl_at_egga, week, boat }, sea))
    }
  }

  known = chart.stock(:egga, :redfish)
  expect known.has(sea.stock(:egga, :redfish)) and known.high - known.low <= 25
}

test "a full week's haul and earnings are in their ranges" (seed: Int, trip: Trip) {
  haul = fished(trip, sea_of(seed), days: 6 - trip.days_held)
  for species in Species.all {
    (least, most) = Chart.new().weight_range(trip, species)
    expect least <= haul.weight(species) <= most
  }

  (low, high) = Chart.new().earnings_range(trip)
  expect low <= haul.earnings() <= high
}

test "a trip's ranges run from the poorest stock and worst luck to the richest and best" {
  var chart = Chart.new()
  chart.stocks[Int(Ground.egga)][Int(Species.redfish)] = Bounds { low: 50, high: 90 }

  // The usual day is 1026 kg of haddock, 3964 of saithe and 161 of redfish, and costs 16,900.
  expect Species.all.map(species => chart.weight_range(trawl_at_egga, species))
    == [(0, 0), (6 * 492, 6 * 1723), (6 * 1902, 6 * 6659), (6 * 48, 6 * 202)]
  expect chart.earnings_range(trawl_at_egga)
    == (
      6 * (492 * 18 + 1902 * 12 + 48 * 10 - 16_900),
      6 * (1723 * 18 + 6659 * 12 + 202 * 10 - 16_900),
    )
}

test "a gale shortens a trip's ranges, and leaves its worth alone" (trip: Trip, species: Species) {
  (chart, calm, days) = (Chart.new(), Trip { ..trip, days_held: 0 }, 6 - trip.days_held)
  (least, most) = chart.weight_range(calm, species)
  expect chart.weight_range(trip, species) == (least / 6 * days, most / 6 * days)
  (low, high) = chart.earnings_range(calm)
  expect chart.earnings_range(trip) == (low / 6 * days, high / 6 * days)
  expect chart.worth(trip) == chart.worth(calm)
}

test "one day fished teaches as much as six" (seed: Int, trip: Trip) {
  var after_one = Chart.new(), after_six = Chart.new()
  after_one.learn(fished(Trip { ..trip, days_held: 5 }, sea_of(seed), days: 1))
  after_six.learn(fished(Trip { ..trip, days_held: 0 }, sea_of(seed), days: 6))
  expect after_one == after_six
}

test "a trip's worth is its earnings for each kilogram of redfish" {
  expect Chart.new().worth(trawl_at_egga) == (1026 * 18 + 3964 * 12 + 161 * 10 - 16_900) / 161
}

test "a trip's worth goes by the middle of what's been learned" {
  var chart = Chart.new()
  chart.stocks[Int(Ground.egga)][Int(Species.redfish)] = Bounds { low: 30, high: 70 }
  expect chart.worth(trawl_at_egga) == (1026 * 18 + 3964 * 12 + 80 * 10 - 16_900) / 80
}

test "the thinnest trip on the cleanest ground still has a worth" (trip: Trip) {
  chart = Chart { stocks: [[Bounds { low: 20, high: 20 }; species_count]; ground_count] }
  expect chart.daily_guess(trip, :redfish) > 0
}

// In a gale's week, the list of grounds has just 8 cells for earnings and 5 for a Worth.
test "no trip's earnings or worth are too wide for the list of grounds" {
  (boat, net, wanted_stock) = (each(Boat.all), each(Net.all), each(60, 140))
  (wanted, redfish) =
    (Bounds { low: wanted_stock, high: wanted_stock }, Bounds { low: 20, high: 20 })
  chart = Chart { stocks: [[wanted, wanted, wanted, redfish]; ground_count] }
  for ground in Ground.all {
    for week in 0..8 {
      for neighbors in 0..5 {
        trip = Trip { week, boat, ground, net, neighbors }
        (low, high) = Chart.new().earnings_range(trip)
        expect -99_000 <= low and high < 1_000_000
        expect -9999 <= chart.worth(trip) <= 99_999
      }
    }
  }
}
