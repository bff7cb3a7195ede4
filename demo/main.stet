// Mission control builds a filter from a survey and an inspected corridor, and a rover loads it and
// looks around.
import ribbon { Filter, Run, Tile }
import ../support/terrains { usual }

const map_columns = 72
const map_rows = 20

// The part of the terrain that's drawn.
type View { left: Int, top: Int }

fn main() { run_mission(10_000) }

fn run_mission(craters: Size) {
  hazards = usual.survey(craters, seed: 1)
  view = View.near(hazards[0])
  corridor = view.corridor()
  built = Filter.build_cleared(hazards, corridor)
  uplink = built.filter.saved().list()
  Console.print("{hazards.size.with_commas()} hazards fit in {uplink.size.with_commas()} bytes.")
  Console.print("The cleared corridor's conflicts are {built.conflicts}.")

  // One bit flips on the way, so the rover has to ask for the filter again.
  var garbled = copy uplink
  garbled[garbled.size / 2] ^= 1
  _ = Filter.load(garbled) catch refusal { Console.print("First uplink: {refusal}.") }

  filter = Filter.load(uplink)
  Console.print("Second uplink: loaded. Near the first crater, # is a hazard and ? a false alarm.")
  Console.print("In the corridor, = is safe and ! is a conflict.")
  print_map(filter, hazards, corridor, view)
}

fn View.near(center: Tile) -> View {
  View {
    left: (Int(center) % usual.columns - map_columns / 2).clamp(0, usual.columns - map_columns),
    top: (Int(center) / usual.columns - 2).clamp(0, usual.rows - map_rows),
  }
}

// Four rows, across the middle of the map.
fn View.corridor(self) -> List<Run> {
  List.filled_by(4, i => {
    first = usual.tile_at(@left, @top + map_rows / 2 - 2 + i)
    Run { first, last: first + map_columns - 1 }
  })
}

table symbol(is_flagged: Bool, is_hazard: Bool, is_cleared: Bool) -> u8 {
  false | _     | false => '.'
  false | _     | true  => '='
  true  | false | _     => '?'
  true  | true  | false => '#'
  true  | true  | true  => '!'
}

// The rover only has the filter. The survey and the corridor are here to label its answers.
fn print_map(filter: Filter, hazards: [Tile], corridor: [Run], view: View) {
  surveyed = Set.of(hazards)
  for row in view.top..view.top + map_rows {
    var line = ""
    for column in view.left..view.left + map_columns {
      tile = usual.tile_at(column, row)
      is_cleared = corridor.any(run => run.first <= tile <= run.last)
      line.push(symbol(filter.may_be_hazard(tile), surveyed.has(tile), is_cleared))
    }

    Console.print(line)
  }
}
