// The designs of the day's four prints, which all follow from one seed.
import random

import ./stock { bolt_count }

// In Lomé's market, every print is known by a name.
pub table Motif | title: Str           | meaning: Str {
  eyes          | "L'œil de ma rivale" | "My rival's eye"
  records       | "Disques"            | "Records"
  flowers       | "Fleurs de mariage"  | "Wedding flowers"
  fans          | "Éventails"          | "Fans"
  swallows      | "Hirondelles"        | "Swallows"
  sugarcane     | "Canne à sucre"      | "Sugar cane"
  leaves        | "Feuilles de gombo"  | "Okra leaves"
}

pub table Dyes | ground: Literal | ink: Literal | bold: Literal | accent: Literal {
  marigold     | "#ffc013"       | "#1b1850"    | "#e5341f"     | "#0c8f86"
  hibiscus     | "#e3256b"       | "#2a0f3d"    | "#ffcd29"     | "#22b8c7"
  lagoon       | "#08a5a5"       | "#10204d"    | "#ff7a1a"     | "#ffe04a"
  indigo       | "#2440b3"       | "#0d1240"    | "#ffb81c"     | "#ff5d73"
  palm         | "#1c9a48"       | "#132a26"    | "#ffdf2e"     | "#f0508c"
  pepper       | "#f2571b"       | "#26143f"    | "#1f63d6"     | "#ffd84d"
  orchid       | "#7a2fae"       | "#1d0d36"    | "#a6e22e"     | "#ff9d2e"
}

pub const undyed = "#fff6e0"

// A design repeats after half a yard.
pub const strips_per_repeat = 18

pub data Print {
  motif: Motif,
  dyes: Dyes,

  // How many motifs there are in each repeat, and how many rings, petals or ribs each has.
  rows: Int,
  detail: Int,
  slant: F64,
  crackle_seed: Int,
}

// No two bolts share a motif or a set of dyes, so they can be told apart in a pile.
pub fn from_seed(seed: Int) -> List<Print> {
  var rng = random.new(seed)
  motifs = rng.sample(Motif.all, bolt_count)
  dyes = rng.sample(Dyes.all, bolt_count)
  List.filled_by(bolt_count, bolt => Print {
    motif: motifs[bolt],
    dyes: dyes[bolt],
    rows: 2 + rng.below(2),
    detail: 5 + rng.below(3),
    slant: rng.float() * 1.2 - 0.6,
    crackle_seed: rng.below(1_000_000),
  })
}
