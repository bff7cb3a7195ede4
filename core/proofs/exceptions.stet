// Why the bytes that `encode` writes are sound, and hold just the tiles that it was given.

part of exceptions

// Whether just the first `start` keys are in earlier pages.
spec fn is_start_of(page: Int, keys: [u32], bits: Width, start: Int) -> Bool {
  0 <= start <= keys.size
    and every i in 0..keys.size { (i < start) == (page_of(keys[i], bits) < page) }
}

pub proof fn fewer_than_all(tiles: [u32], missing: u32) {
  require ascend(tiles), not tiles.has(missing)
  claim tiles.size < 1 << 32

  pigeonhole_in_range(tiles + [missing], tile => Int(tile), 0, 1 << 32)
}
