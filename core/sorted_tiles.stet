// Lists of tiles that are in ascending order.

// Whether these tiles are in ascending order, with no repeats.
pub spec fn ascend(tiles: [u32]) -> Bool {
  every j in 0..tiles.size {
    every i in 0..j { tiles[i] < tiles[j] }
  }
}

pub proof fn fewer_than_all(tiles: [u32], missing: u32) {
  require ascend(tiles), not tiles.has(missing)
  claim tiles.size < 1 << 32

  pigeonhole_in_range(tiles + [missing], tile => Int(tile), 0, 1 << 32)
}
