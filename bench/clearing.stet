// Times what clearing adds to a build of four million hazards, and to each kind of query.
//
//     stet build bench/clearing.stet -o tmp/clearing && tmp/clearing
import random
import ribbon { Filter, Run, Tile }
import ../support/terrains { usual }
import ../support/tiles { drawn_from, drawn_from_runs, tiles_of }
import ../support/timing { compare, time_build }

const query_count = 500_000

fn main() {
  hazards = usual.hazards()
  corridor = usual.corridor(400)
  alone = time_build("clearing nothing", hazards, []).filter
  cleared = time_build("clearing the corridor", hazards, corridor).filter
  repeated = List.filled_by(1000 * corridor.size, i => corridor[i % corridor.size])
  _ = time_build("clearing the corridor, a thousand times", hazards, repeated)
  _ = time_build("clearing the terrain", hazards, [usual.whole()])

  var rng = random.new(1)
  inside = drawn_from_runs(corridor, query_count, edit rng)
  _ = compare("scattered tiles", usual.scattered(query_count, edit rng), alone, cleared)
  _ = compare("a route", usual.route(query_count, edit rng), alone, cleared)
  _ = compare("the corridor", inside, alone, cleared)
  _ = compare("hazards in order", hazards[..query_count], alone, cleared)
  shuffled = drawn_from(hazards, query_count, edit rng)
  _ = compare("hazards at random", shuffled, alone, cleared)

  for width in [70, 400, 1000, 4000] {
    runs = usual.corridor(width)
    filter = time_build("clearing {width} columns", hazards, runs).filter
    _ = compare("hazards at random", shuffled, alone, filter)

    // The last tile is a hazard, so that both filters flag something.
    removed = false_alarms(alone, filter, runs)
    asked = drawn_from(removed, query_count, edit rng) + [0]
    _ = compare("removed false alarms at random", asked, alone, filter)
  }
}

fn false_alarms(alone: Filter, cleared: Filter, runs: [Run]) -> List<Tile> {
  runs.flat_map(run => {
    tiles_of(run).filter(tile => alone.may_be_hazard(tile) and not cleared.may_be_hazard(tile))
  })
}
