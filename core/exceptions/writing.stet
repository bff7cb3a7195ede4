// Chooses a form for a set of tiles, and writes its bytes.

part of exceptions

// Scrambled pages hold at most this many codes on average. About 1 in 200 then outgrows a window.
const codes_per_page = 20

// Uses whichever form takes the fewest bytes, but prefers scrambled pages to crowded ones.
pub fn encode(tiles: [u32]) -> List<u8> {
  require 0 < tiles.size < 1 << 32
  proved require ascend(tiles)
  claim is_sound(result), result.size <= header_size + 4 * tiles.size
  claim every tile: u32 { holds(result, tile) == tiles.has(tile) }

  // Ten million cleared tiles have about 156,000 false alarms, and at 7.5 bits each, four million
  // hazards leave this much room for them.
  claim if tiles.size <= 160_000 { result.size <= 413_000 }
  claim never panics
  claim terminates

  pages = page_of(tiles[tiles.size - 1], 0) + 1
  as_list = list_size(tiles.size)
  as_plain = paged_size(tiles.size, pages, 0)
  if middle_bits_for(tiles.size) is some(bits) {
    as_scrambled = paged_size(tiles.size, scrambled_page_count(bits), bits)
    if as_scrambled < as_list and (as_scrambled < as_plain or crowd(tiles)) {
      return encode_scrambled(tiles, bits)
    }
  }

  if as_plain < as_list { encode_pages(tiles, pages, 0) } else { encode_list(tiles) }
}

// Whether these ascending tiles would give a plain page more than a window's worth.
fn crowd(tiles: [u32]) -> Bool {
  for i in window..tiles.size {
    if page_of(tiles[i - window], 0) == page_of(tiles[i], 0) { return true }
  }

  false
}

// Returns the middle bits that give the fewest scrambled pages, or none if there are too many tiles
// for that form.
fn middle_bits_for(tiles: Size) -> Width? {
  for bits in reverse 1..17 {
    if tiles <= codes_per_page * scrambled_page_count(bits) { return bits }
  }

  none
}

fn encode_scrambled(tiles: [u32], bits: Width) -> List<u8> {
  proved require tiles.size < 1 << 32, ascend(tiles), bits > 0
  claim is_sound(result), result.size == paged_size(tiles.size, scrambled_page_count(bits), bits)
  claim every tile: u32 { holds(result, tile) == tiles.has(tile) }
  claim never panics
  claim terminates

  var codes = tiles.map(scrambled)
  spec unsorted = codes
  codes.sort_by_int(code => Int(code))
  proof sorted_codes(tiles, unsorted, codes)
  encode_pages(codes, scrambled_page_count(bits), bits)
}

fn encode_list(tiles: [u32]) -> List<u8> {
  proved require tiles.size < 1 << 32, ascend(tiles)
  claim is_sound(result), result.size == list_size(tiles.size)
  claim every tile: u32 { holds(result, tile) == tiles.has(tile) }
  claim never panics
  claim terminates

  var bytes = List<u8>()
  bytes.put_le32(u32(tiles.size))
  bytes.put_le32(0)
  bytes.put_le32s(tiles, tile => tile)
  bytes
}

fn encode_pages(codes: [u32], pages: Size, bits: Width) -> List<u8> {
  proved require codes.size < 1 << 32, ascend(codes)
  proved require are_possible(pages, bits)
  proved require 0 < pages <= 1 << 16, every code in codes { page_of(code, bits) < pages }
  claim is_sound(result), form_of(result) == Form.of(pages, bits)
  claim result.size == paged_size(codes.size, pages, bits)
  claim every code: u32 { has_code(result, code) == codes.has(code) }
  claim never panics
  claim terminates

  starts = List.filled_by(pages + 1, page => codes_before(codes, page, bits))
  middles = fields.pack(codes.map(code => u16(code >> 16)), bits)
  var bytes = List<u8>()
  bytes.put_le32(u32(codes.size))
  bytes.put_le32(u32(pages + (bits << 24)))
  bytes.put_le32s(starts, start => start)
  bytes.put_le16s(codes, code => u16.wrap(code))
  bytes.extend(middles)
  bytes.grow_by(max(2 * window - middles.size, 0), 0)
  prove tile_count(bytes) == codes.size, page_count(bytes) == pages, middle_bits(bytes) == bits
  proof places_read_back(bytes, codes, middles)
  proof pages_read_back(bytes, codes)
  bytes
}

fn codes_before(codes: [u32], page: Int, bits: Width) -> u32 {
  proved require codes.size < 1 << 32, ascend(codes)
  claim is_start_of(page, codes, bits, result)
  claim never panics
  claim terminates

  u32(codes.partition_point(code => page_of(code, bits) < page))
}
