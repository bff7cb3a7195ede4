// Mission control builds a filter from a survey, and a rover loads it and looks around.
import ribbon { Filter, Tile }
import ./terrain

fn main() { run_mission(10_000) }

fn run_mission(craters: Size) {
  hazards = terrain.survey(craters, seed: 1)
  uplink = Filter.build(hazards).saved().list()
  Console.print("{hazards.size.with_commas()} hazards fit in {uplink.size.with_commas()} bytes.")

  // One bit flips on the way, so the rover has to ask for the filter again.
  var garbled = copy uplink
  garbled[garbled.size / 2] ^= 1
  _ = Filter.load(garbled) catch refusal { Console.print("First uplink: {refusal}.") }

  filter = Filter.load(uplink)
  Console.print("Second uplink: loaded. Near the first crater, # is a hazard and ? a false alarm.")
  print_map(filter, hazards, hazards[0])
}

// The rover only has the filter. The survey is here to tell which of its warnings are false.
fn print_map(filter: Filter, hazards: [Tile], center: Tile) {
  surveyed = Set.of(hazards)
  left = (Int(center) % terrain.columns - 36).clamp(0, terrain.columns - 72)
  top = (Int(center) / terrain.columns - 2).clamp(0, terrain.rows - 20)
  for row in top..top + 20 {
    var line = ""
    for column in left..left + 72 {
      tile = terrain.tile_at(column, row)
      line.push(
        if not filter.may_be_hazard(tile) { '.' } else if surveyed.has(tile) { '#' } else { '?' }
      )
    }

    Console.print(line)
  }
}
