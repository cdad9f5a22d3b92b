// What everybody knows before the season starts: the species, the grounds, the nets and the boats.
// Weights are in kilograms and money is in kroner.

pub const week_count = 8

// The first week is 0.
pub type Week = Int where 0 <= it < week_count

// Nothing in this fishery comes near ten times its usual value.
pub type Percent = Int where 0 <= it <= 1000

// The five boats share each `allowance` for the season. A ground's real stock of a species is
// within `stock_spread` percent of its reputation, and a trip's luck moves its catch by up to
// `luck_spread` percent more.
pub table Species | title: Str | allowance: Int | price: Int | stock_spread: Int
    | luck_spread: Int {
  cod     | "Cod"     | 170_000 | 28 | 40 | 20
  haddock | "Haddock" | 180_000 | 18 | 40 | 20
  saithe  | "Saithe"  | 200_000 | 12 | 40 | 20
  redfish | "Redfish" | 7_000   | 10 | 80 | 40
}

pub const species_count = 4

// `miles` is the distance along the coast. The fish are running in `best_week`.
pub table Ground | title: Str     | short_title: Str | miles: Int | best_week: Week {
  rost           | "Røstbanken"   | "Røs"            | 0          | 2
  vestfjord      | "Vestfjorden"  | "Ves"            | 60         | 5
  egga           | "Egga"         | "Egg"            | 150        | 1
  malangen       | "Malangen"     | "Mal"            | 210        | 0
  fugloy         | "Fugløybanken" | "Fug"            | 270        | 4
  nordkapp       | "Nordkapp"     | "Nor"            | 380        | 7
}

pub const ground_count = 6

// What an ordinary boat is said to catch there in a day, in the order of `Species.all`.
table reputations(ground: Ground) -> [Int; species_count] {
  :rost      => [950, 0, 800, 50]
  :vestfjord => [1150, 250, 0, 35]
  :egga      => [0, 600, 2100, 70]
  :malangen  => [650, 550, 650, 45]
  :fugloy    => [0, 1250, 800, 35]
  :nordkapp  => [800, 850, 0, 50]
}

pub fn Ground.reputation(self, species: Species) -> Int { reputations(self)[Int(species)] }

pub fn Ground.holds(self, species: Species) -> Bool { @reputation(species) > 0 }

// `grips` says how well the net catches each of `Species.all`.
pub table Net | title: Str | key: Char | daily_cost: Int | grips: [Percent; species_count] {
  gillnet     | "gillnet"  | 'g'       | 3000            | [115, 40, 110, 100]
  seine       | "seine"    | 's'       | 4000            | [65, 105, 45, 45]
  trawl       | "trawl"    | 't'       | 9000            | [145, 145, 160, 230]
}

// A gale holds a big boat in port for only half of its days.
pub table Boat | title: Str | home: Ground | usual_net: Net | power: Percent | daily_cost: Int
    | is_big: Bool {
  terna   | "Terna"   | :vestfjord | :gillnet | 85  | 3000 | false
  lunde   | "Lunde"   | :rost      | :gillnet | 90  | 4000 | false
  krykkja | "Krykkja" | :fugloy    | :seine   | 100 | 5500 | false
  skarven | "Skarven" | :egga      | :trawl   | 110 | 7000 | true
  havorn  | "Havørn"  | :nordkapp  | :trawl   | 125 | 9500 | true
}

pub const boat_count = 5

// Monday to Saturday.
pub const days_per_week = 6

pub type Days = Int where 0 <= it <= days_per_week
