// Times what an extent adds to a build of four million hazards, and to a rover's queries.
//
//     stet build bench/extent.stet -o tmp/extent && tmp/extent
import random
import ribbon { Filter }
import ../support/terrains { usual }
import ../support/tiles { drawn_from_runs }
import ../support/timing { compare, time_build }

const query_count = 500_000
const tries = 10

fn main() {
  hazards = usual.hazards()
  corridor = usual.corridor(400)
  var rng = random.new(1)
  scattered = usual.scattered(query_count, edit rng)
  route = usual.route(query_count, edit rng)
  inside = drawn_from_runs(corridor, query_count, edit rng)

  for cleared in [[], corridor] {
    Console.print("With {cleared.size.with_commas()} cleared runs")
    unlimited = time_build("no extent", hazards, cleared, tries: tries).filter
    for rows in [usual.rows, usual.rows / 2] {
      (name, extent) = ("an extent of {rows.with_commas()} rows", usual.first_rows(rows))
      limited = time_build(name, hazards, cleared, extent, tries).filter
      _ = compare("scattered tiles", scattered, unlimited, limited)
      _ = compare("a route", route, unlimited, limited)
      _ = compare("the corridor", inside, unlimited, limited)
    }
  }

  Console.print("Early in a survey, against the hazards alone")
  alone = Filter.build(hazards)
  early_extent = usual.first_rows(2500)
  early = time_build("an extent of 2,500 rows", hazards, corridor, early_extent, tries).filter
  _ = compare("scattered tiles", scattered, alone, early)
  _ = compare("a route", route, alone, early)
  _ = compare("the corridor", inside, alone, early)
}
