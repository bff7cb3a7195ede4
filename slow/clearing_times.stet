// Holds clearing to its limits on time. It needs an optimized build, and the machine to itself:
//
//     stet build slow/clearing_times.stet -o tmp/clearing_times && tmp/clearing_times
import random
import ribbon { Filter, Run, Tile }
import ../bench/timing { compare }
import ../test/support/checks { check }
import ../test/support/terrains { Terrain, usual }

fn main() {
  var worst = 0.0
  for width in [2, 5, 20, 70, 200, 400] {
    worst = max(worst, slowdown("{width} columns", usual, usual.corridor(width)))
  }

  check(worst <= 2.0, "a corridor makes queries take over twice as long")
}

fn slowdown(name: Str, terrain: Terrain, cleared: [Run]) -> F64 {
  hazards = terrain.hazards()
  var rng = random.new(1)
  shuffled: List<Tile> = List.filled_by(500_000, _ => hazards[rng.below(hazards.size)])
  filter = Filter.build_cleared(hazards, cleared).filter
  compare("hazards, with {name} cleared", shuffled, Filter.build(hazards), filter)
}
