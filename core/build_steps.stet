// The steps that `Filter.build` and `Filter.build_cleared` are made of.

part of ribbon

// How many cleared tiles a build lists at a time. They take 4 MB, and keep all the cores busy.
const tiles_per_batch = 1 << 20

// Returns the filter of the hazards alone.
fn solved(hazards: [Tile]) -> Filter {
  claim every hazard in hazards { result.may_be_hazard(hazard) }
  claim if hazards.is_empty() {
    every tile: Tile { not result.may_be_hazard(tile) }
  }

  claim not result.has_exceptions(), not result.has_extent()
  claim never panics except [OutOfRoom.give_up, layout.too_large]
  claim terminates

  solutions = building.solve_shards(hazards) catch e { e.give_up() }
  bytes = layout.encode(solutions)

  // Each hazard's equation is solved in its shard, and the bytes read back as those shards.
  prove every hazard in hazards { layout.matches(bytes, hazard) }

  Filter.load(bytes) catch _ { never }
}

// Returns the tiles of a whole walk that are flagged, in ascending order.
fn Filter.flagged_on(self, take walk: Walk) -> List<Tile> {
  proved require walk.next == 0
  claim ascend(result)
  claim every tile: Tile {
    result.has(tile) == ((old walk).covers(tile) and @may_be_hazard(tile))
  }

  claim never panics
  claim terminates

  var flagged = List<Tile>()
  while not walk.is_finished() {
    invariant every tile: Tile {
      flagged.has(tile) == (tile < walk.next and (old walk).covers(tile) and @may_be_hazard(tile))
    }

    decreases (1 << 32) - walk.next + Int(not walk.is_finished())

    tiles = walk.advance(tiles_per_batch)
    flagged.append(@flagged_among(tiles))
  }

  flagged
}

fn Filter.flagged_among(self, tiles: [Tile]) -> List<Tile> {
  claim result == tiles.filter(tile => @may_be_hazard(tile))
  claim if ascend(tiles) { ascend(result) }
  claim never panics
  claim terminates

  flags = @screen(tiles)
  var flagged = List<Tile>()
  for i, tile in tiles {
    if flags[i] { flagged.push(tile) }
  }

  flagged
}

// With nothing to remove, the bytes stay as earlier releases can load them.
fn Filter.without(take self, false_alarms: [Tile]) -> Filter {
  proved require not @has_exceptions(), not @has_extent()
  proved require ascend(false_alarms), false_alarms.size < 1 << 32
  claim not result.has_extent(), if false_alarms.is_empty() { identical(result, old self) }
  claim every tile: Tile {
    result.may_be_hazard(tile) == ((old self).may_be_hazard(tile) and not false_alarms.has(tile))
  }

  claim never panics
  claim terminates

  if false_alarms.is_empty() { return self }
  Filter.load(layout.with_exceptions(@bytes, false_alarms)) catch _ { never }
}

// Flags every tile that's neither in the extent nor in one of the runs. If the extent holds them
// all, the bytes stay as earlier releases can load them.
fn Filter.limited_to(take self, extent: Run, runs: [Run]) -> Filter {
  proved require not @has_extent(), ground.are_in_order(runs), runs.size < 1 << 32
  claim result.has_exceptions() == (old self).has_exceptions()
  claim result.has_extent() == (extent != all_tiles)
  claim every tile: Tile {
    result.may_be_hazard(tile)
      == ((old self).may_be_hazard(tile) or not (extent.has(tile) or is_on(runs, tile)))
  }

  claim never panics
  claim terminates

  if extent == all_tiles { return self }
  Filter.load(layout.with_extent(@bytes, extent, runs)) catch _ { never }
}
