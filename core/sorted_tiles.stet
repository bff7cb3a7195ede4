// Lists of tiles that are in ascending order.

import parallel

// Whether these tiles are in ascending order, with no repeats.
pub spec fn ascend(tiles: [u32]) -> Bool {
  every j in 0..tiles.size {
    every i in 0..j { tiles[i] < tiles[j] }
  }
}

// Any repeats are kept.
pub fn sorted_copy(tiles: [u32]) -> List<u32> {
  claim result.sorted((a, b) => a < b), every tile: u32 { result.has(tile) == tiles.has(tile) }
  claim never panics
  claim terminates

  var sorted = copy tiles
  parallel.sort_by_int(edit sorted, tile => Int(tile))
  sorted
}

// Returns the tiles that are hazards, and then the others.
pub fn separate(tiles: [u32], hazards: [u32]) -> (List<u32>, List<u32>) {
  proved require hazards.sorted((a, b) => a < b)
  claim every tile: u32 {
    result.0.has(tile) == (tiles.has(tile) and hazards.has(tile))
  }

  claim every tile: u32 {
    result.1.has(tile) == (tiles.has(tile) and not hazards.has(tile))
  }

  claim if ascend(tiles) { ascend(result.0) and ascend(result.1) }
  claim never panics
  claim terminates

  (
    parallel.filter(tiles, tile => is_among(hazards, tile)),
    parallel.filter(tiles, tile => not is_among(hazards, tile)),
  )
}

fn is_among(sorted: [u32], tile: u32) -> Bool {
  claim if sorted.sorted((a, b) => a < b) { result == sorted.has(tile) }
  claim never panics
  claim terminates

  at = sorted.partition_point(other => other < tile)
  at < sorted.size and sorted[at] == tile
}

pub proof fn fewer_than_all(tiles: [u32], missing: u32) {
  require ascend(tiles), not tiles.has(missing)
  claim tiles.size < 1 << 32

  pigeonhole_in_range(tiles + [missing], tile => Int(tile), 0, 1 << 32)
}
