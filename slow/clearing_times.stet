// Holds clearing to its limits on time. It needs an optimized build, and the machine to itself:
//
//     stet build slow/clearing_times.stet -o tmp/clearing_times && tmp/clearing_times
import random
import ribbon { Filter, Run }
import ../support/checks { check }
import ../support/terrains { Terrain, usual }
import ../support/tiles { drawn_from }
import ../support/timing { compare, time_build }

fn main() {
  time_repeats()
  time_queries()
}

fn time_repeats() {
  (hazards, corridor) = (usual.hazards(), usual.corridor(400))
  once = Filter.build_cleared(hazards, corridor).filter
  repeated = List.filled_by(2000 * corridor.size, i => corridor[i % corridor.size])
  cut = usual.cut_corridor(1000)

  // The builds take turns and keep their best times, since the machine may be busy.
  var best_repeated = 1h, best_cut = 1h
  for _ in 0..5 {
    of_repeated = time_build("exact repeats", hazards, repeated)
    of_cut = time_build("cut differently", hazards, cut)
    check(of_repeated.filter.saved() == once.saved(), "repeating the corridor changed the bytes")
    check(of_cut.filter.saved() == once.saved(), "cutting the corridor changed the bytes")
    (best_repeated, best_cut) = (min(best_repeated, of_repeated.best), min(best_cut, of_cut.best))
  }

  check(best_cut <= best_repeated * 2, "ground that's cut differently takes over twice as long")
}

fn time_queries() {
  var worst = 0.0
  for width in [2, 5, 20, 70, 200, 400] {
    worst = max(worst, slowdown("{width} columns", usual, usual.corridor(width)))
  }

  // Their false alarms are very few, end halfway, are far apart, or crowd together.
  corridor = usual.corridor(400)
  distant = Run { first: 4_000_000_048, last: 4_000_000_048 }
  sparse = Terrain { stride: 170_000 }
  narrow = Terrain { rows: 250_000, columns: 4000, stride: 4000, corridor_column: 0 }
  for (name, terrain, cleared) in [
    ("15 rows of the corridor", usual, corridor[12_500..12_515].list()),
    ("half of the corridor", usual, corridor[..12_500].list()),
    ("the corridor and a distant tile", usual, corridor + [distant]),
    ("a corridor of higher numbers", sparse, sparse.corridor(400)),
    ("400 columns of narrow rows", narrow, narrow.corridor(400)[5..25_005].list()),
  ] {
    worst = max(worst, slowdown(name, terrain, cleared))
  }

  check(worst <= 2.0, "a corridor makes queries take over twice as long")
}

fn slowdown(name: Str, terrain: Terrain, cleared: [Run]) -> F64 {
  hazards = terrain.hazards()
  var rng = random.new(1)
  shuffled = drawn_from(hazards, 500_000, edit rng)
  filter = Filter.build_cleared(hazards, cleared).filter
  compare("hazards, with {name} cleared", shuffled, Filter.build(hazards), filter)
}
