import ./fishery { Species }
import ./seas { sea_of }

fn weather_of(seed: Int) -> Weather {
  var rng = weather_rng(seed)
  Weather.draw(edit rng)
}

// Puts these gales in the first weeks, and leaves the later ones.
pub fn fit_weather(take weather: Weather, gales: [Gale]) -> Weather {
  for week, gale in gales { weather.gales[week] = gale }
  weather
}

pub fn all_gales() -> List<Gale> {
  Ground.all.flat_map(center => [3, 4, 5, 6].map(days => Gale { center, days }))
}

test "a gale is named by its first and last grounds, and its days" {
  expect Ground.all.map(center => Gale { center, days: 3 + Int(center) % 4 }.title()) == [
    "Gale: Røstbanken to Vestfjorden, 3 days",
    "Gale: Røstbanken to Egga, 4 days",
    "Gale: Vestfjorden to Malangen, 5 days",
    "Gale: Egga to Fugløybanken, 6 days",
    "Gale: Malangen to Nordkapp, 3 days",
    "Gale: Fugløybanken to Nordkapp, 4 days",
  ]
}

test "a gale covers its center and the grounds beside it, and doesn't wrap around" {
  expect Ground.all.map(ground => Gale { center: :egga, days: 4 }.days_held(:terna, ground))
    == [0, 4, 4, 4, 0, 0]
  expect Ground.all.map(ground => Gale { center: :nordkapp, days: 6 }.days_held(:terna, ground))
    == [0, 0, 0, 0, 6, 6]
}

test "the two big boats are held for half of the days, rounded down" {
  (days, half) = each((3, 1), (4, 2), (5, 2), (6, 3))
  expect Boat.all.map(boat => Gale { center: :egga, days }.days_held(boat, :egga))
    == [days, days, days, half, half]
}

// Each gale is expected 133 times, and the limits are about four standard deviations from that.
test "over a few hundred seasons, each of the 24 gales comes about as often as any other" {
  gales = List.filled_by(400, at => weather_of(at + 1)).flat_map(weather => copy weather.gales[..])
  for gale in all_gales() { expect 88 <= gales.count(each => each == gale) <= 178 }
}

// Each pair is expected 100 times.
test "a gale tells nothing about another week's" {
  (first, second) = each((0, 1), (0, 7), (3, 4))
  var pairs = Map<(Gale, Gale), Int>()
  for seed in 1..=24 * 24 * 100 {
    weather = weather_of(seed)
    pairs.increment((weather.secret_gale(first), weather.secret_gale(second)))
  }

  expect pairs.size == 24 * 24 and pairs.all((_, count) => 55 <= count <= 145)
}

// A sea's first draws are the stocks of cod, so those would show it if the two shared a generator.
// Each count is expected to be about 200.
test "a gale tells nothing about the stocks" {
  var counts = Map<(Ground, Bool, Gale), Int>()
  for seed in 1..=24 * 2 * 200 {
    sea = sea_of(seed)
    for ground in Ground.all {
      counts.increment(
        (ground, sea.stock(ground, Species.cod) > 100, weather_of(seed).secret_gale(0))
      )
    }
  }

  expect counts.size == 6 * 2 * 24 and counts.all((_, count) => 140 <= count <= 260)
}
