// Why the bytes that `encode` writes are sound, and hold just the tiles that it was given.

part of exceptions

// Whether just the first `start` tiles are in earlier pages.
spec fn is_start_of(page: Int, tiles: [u32], start: Int) -> Bool {
  0 <= start <= tiles.size
    and every i in 0..tiles.size { (i < start) == (Int(tiles[i]) / page_size < page) }
}

proof fn pages_read_back(bytes: [u8], tiles: [u32]) {
  require ascend(tiles), is_sized(bytes), tile_count(bytes) == tiles.size, page_count(bytes) > 0
  require every tile in tiles { Int(tile) / page_size < page_count(bytes) }
  require every page in 0..page_count(bytes) + 1 {
    is_start_of(page, tiles, page_start(bytes, page))
  }

  require every i in 0..tiles.size { low_bits(bytes, i) == u16.wrap(tiles[i]) }
  claim is_sound(bytes), every tile: u32 { holds(bytes, tile) == tiles.has(tile) }

  prove every page in 0..page_count(bytes) { is_sound_page(bytes, page) } by {
    end = page_start(bytes, page + 1)
    prove if end < tiles.size { Int(tiles[end]) / page_size > page }
  }
}

pub proof fn fewer_than_all(tiles: [u32], missing: u32) {
  require ascend(tiles), not tiles.has(missing)
  claim tiles.size < 1 << 32

  pigeonhole_in_range(tiles + [missing], tile => Int(tile), 0, 1 << 32)
}

proof fn found_in_page(bytes: [u8], tile: u32, i: Int) {
  spec page = Int(tile) / page_size

  require is_sound(bytes), page < page_count(bytes)
  require page_start(bytes, page) <= i < page_start(bytes, page + 1), i < tile_count(bytes)
  require low_bits(bytes, i) == u16.wrap(tile)

  claim holds(bytes, tile)
}
