// What everybody knows before the season starts: the species, the grounds, the nets and the boats.
// Weights are in kilograms and money is in kroner.

pub const week_count = 8

// The first week is 0.
pub type Week = Int where 0 <= it < week_count

pub table Ground | title: Str     | short_title: Str {
  rost           | "Røstbanken"   | "Røs"
  vestfjord      | "Vestfjorden"  | "Ves"
  egga           | "Egga"         | "Egg"
  malangen       | "Malangen"     | "Mal"
  fugloy         | "Fugløybanken" | "Fug"
  nordkapp       | "Nordkapp"     | "Nor"
}

pub table Net | title: Str | key: Char {
  gillnet     | "gillnet"  | 'g'
  seine       | "seine"    | 's'
  trawl       | "trawl"    | 't'
}

pub table Boat | title: Str | home: Ground | usual_net: Net {
  terna        | "Terna"    | :vestfjord   | :gillnet
  lunde        | "Lunde"    | :rost        | :gillnet
  krykkja      | "Krykkja"  | :fugloy      | :seine
  skarven      | "Skarven"  | :egga        | :trawl
  havorn       | "Havørn"   | :nordkapp    | :trawl
}

pub const boat_count = 5
