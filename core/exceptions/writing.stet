// Chooses a form for a set of tiles, and writes its bytes.

part of exceptions

// Scrambled pages hold at most this many keys on average. About 1 in 200 then outgrows a window.
const keys_per_page = 20

// Uses whichever form takes the fewest bytes, but prefers scrambled pages to crowded ones.
pub fn encode(tiles: [u32]) -> List<u8> {
  require 0 < tiles.size < 1 << 32
  proved require ascend(tiles)
  claim is_sound(result), result.size <= header_size + 4 * tiles.size
  claim every tile: u32 { holds(result, tile) == tiles.has(tile) }

  // Ten million cleared tiles have about 156,000 false alarms, and at 7.5 bits each, four million
  // hazards leave this much room for them.
  claim if tiles.size <= 160_000 { result.size <= 413_000 }
  claim never panics
  claim terminates

  pages = page_of(tiles[tiles.size - 1], 0) + 1
  bits = middle_bits_for(tiles.size)
  list_size = size_for(tiles.size, 0, 0)
  plain_size = size_for(tiles.size, pages, 0)
  scrambled_size = size_for(tiles.size, page_size >> bits, bits)
  if bits > 0 and scrambled_size < list_size and (scrambled_size < plain_size or crowd(tiles)) {
    return encode_scrambled(tiles, bits)
  }

  if plain_size < list_size { encode_pages(tiles, pages, 0) } else { encode_list(tiles) }
}

// Whether these ascending tiles would give a plain page more than a window's worth.
fn crowd(tiles: [u32]) -> Bool {
  for i in window..tiles.size {
    if page_of(tiles[i - window], 0) == page_of(tiles[i], 0) { return true }
  }

  false
}

// Each middle bit halves the number of pages.
fn middle_bits_for(tiles: Size) -> Width {
  for bits in reverse 1..17 {
    if tiles <= keys_per_page * (page_size >> bits) { return bits }
  }

  0
}

fn encode_scrambled(tiles: [u32], bits: Width) -> List<u8> {
  proved require tiles.size < 1 << 32, ascend(tiles)
  claim is_sound(result), result.size == size_for(tiles.size, page_size >> bits, bits)
  claim every tile: u32 { holds(result, tile) == tiles.has(tile) }
  claim never panics
  claim terminates

  var keys = tiles.map(tile => key_of(tile, bits))
  spec unsorted = keys
  keys.sort_by_int(key => Int(key))
  proof sorted_keys(tiles, unsorted, keys, bits)
  encode_pages(keys, page_size >> bits, bits)
}

fn encode_list(tiles: [u32]) -> List<u8> {
  proved require tiles.size < 1 << 32, ascend(tiles)
  claim is_sound(result), result.size == size_for(tiles.size, 0, 0)
  claim every tile: u32 { holds(result, tile) == tiles.has(tile) }
  claim never panics
  claim terminates

  var bytes = List<u8>()
  bytes.put_le32(u32(tiles.size))
  bytes.put_le32(0)
  bytes.put_le32s(tiles, tile => tile)
  bytes
}

fn encode_pages(keys: [u32], pages: Size, bits: Width) -> List<u8> {
  proved require keys.size < 1 << 32, ascend(keys)
  proved require bits == 0 or pages == page_size >> bits
  proved require 0 < pages <= 1 << 16, every key in keys { page_of(key, bits) < pages }
  claim is_sound(result), page_count(result) > 0, middle_bits(result) == bits
  claim result.size == size_for(keys.size, pages, bits)
  claim every key: u32 { has_key(result, key) == keys.has(key) }
  claim never panics
  claim terminates

  starts = List.filled_by(pages + 1, page => keys_before(keys, page, bits))
  middles = fields.pack(keys.map(key => u16(key >> 16)), bits)
  var bytes = List<u8>()
  bytes.put_le32(u32(keys.size))
  bytes.put_le32(u32(pages + (bits << 24)))
  bytes.put_le32s(starts, start => start)
  bytes.put_le16s(keys, key => u16.wrap(key))
  bytes.extend(middles)
  bytes.grow_by(max(2 * window - middles.size, 0), 0)
  prove tile_count(bytes) == keys.size, page_count(bytes) == pages, middle_bits(bytes) == bits
  proof places_read_back(bytes, keys, middles)
  proof pages_read_back(bytes, keys)
  bytes
}

fn keys_before(keys: [u32], page: Int, bits: Width) -> u32 {
  proved require keys.size < 1 << 32, ascend(keys)
  claim is_start_of(page, keys, bits, result)
  claim never panics
  claim terminates

  u32(keys.partition_point(key => page_of(key, bits) < page))
}
