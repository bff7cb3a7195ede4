// Holds clearing to its limits on time. It needs an optimized build, and the machine to itself:
//
//     stet build slow/clearing_times.stet -o tmp/clearing_times && tmp/clearing_times
import random
import ribbon { Filter, Run, Tile }
import ../bench/timing { compare }
import ../test/support/checks { check }
import ../test/support/terrains { Terrain, usual }

fn main() {
  var worst = 0.0
  for width in [2, 5, 20, 70, 200, 400] {
    worst = max(worst, slowdown("{width} columns", usual, usual.corridor(width)))
  }

  // Their false alarms are very few, end halfway, are far apart, or crowd together.
  corridor = usual.corridor(400)
  distant = Run { first: 4_000_000_048, last: 4_000_000_048 }
  sparse = Terrain { stride: 170_000 }
  narrow = Terrain { rows: 250_000, columns: 4000, stride: 4000 }
  for (name, terrain, cleared) in [
    ("15 rows of the corridor", usual, corridor[12_500..12_515].list()),
    ("half of the corridor", usual, corridor[..12_500].list()),
    ("the corridor and a distant tile", usual, corridor + [distant]),
    ("a corridor of higher numbers", sparse, sparse.corridor(400)),
    ("400 columns of narrow rows", narrow, narrow.corridor(400)[..25_000].list()),
  ] {
    worst = max(worst, slowdown(name, terrain, cleared))
  }

  check(worst <= 2.0, "a corridor makes queries take over twice as long")
}

fn slowdown(name: Str, terrain: Terrain, cleared: [Run]) -> F64 {
  hazards = terrain.hazards()
  var rng = random.new(1)
  shuffled: List<Tile> = List.filled_by(500_000, _ => hazards[rng.below(hazards.size)])
  filter = Filter.build_cleared(hazards, cleared).filter
  compare("hazards, with {name} cleared", shuffled, Filter.build(hazards), filter)
}
