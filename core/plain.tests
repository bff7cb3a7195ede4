// Slow and obvious versions, for tests to compare with. They work on one slot or one equation at a
// time, and share no code with the package.

import crc
import sha256
import splitmix
import ./equation { Equation }

// Reads one slot's value from interleaved words.
pub fn slot_value(words: [u64], slot: Int) -> u8 {
  var value = u8(0)
  for bit in 0..6 {
    if (words[slot / 64 * 6 + bit] >> (slot % 64)) & 1 == 1 { value |= u8(1) << bit }
  }

  value
}

pub fn satisfies(words: [u64], equation: Equation) -> Bool {
  var total = u8(0)
  for i in 0..64 {
    if (equation.band >> i) & 1 == 1 { total ^= slot_value(words, equation.start + i) }
  }

  total == equation.fingerprint
}

// The hashing, as the first release wrote it.
pub fn equation_of(key: u32, seed: u32, blocks: Int) -> Equation {
  var state = (u64(seed) << 32) | u64(key)
  placement = splitmix.next(edit state)
  picks = splitmix.next(edit state)
  Equation {
    start: Int(placement.mul_high(u64((blocks - 1) * 64))),
    band: picks | 1,
    fingerprint: u8(placement % 64),
  }
}

// Eliminates the equations one at a time, and returns the interleaved words of their solution. It
// returns none if they contradict each other.
pub fn solution(equations: [Equation], blocks: Int) -> List<u64>? {
  var bands = List.filled(blocks * 64, u64(0)), fingerprints = List.filled(blocks * 64, u8(0))
  for equation in equations {
    var row = equation.start, band = equation.band, fingerprint = equation.fingerprint
    while band != 0 and bands[row] != 0 {
      band ^= bands[row]
      fingerprint ^= fingerprints[row]
      if band != 0 {
        (row, band) = (row + band.trailing_zeros(), band >> band.trailing_zeros())
      }
    }

    if band == 0 and fingerprint != 0 { return none }
    if band != 0 { (bands[row], fingerprints[row]) = (band, fingerprint) }
  }

  var words = List.filled(blocks * 6, u64(0))
  for bit in 0..6 {
    var window = u64(0)
    for row in reverse 0..blocks * 64 {
      window <<%= 1
      window |= u64((window & bands[row]).count_ones() % 2) ^ u64((fingerprints[row] >> bit) & 1)
      if row % 64 == 0 { words[row / 64 * 6 + bit] = window }
    }
  }

  words
}

// Returns the tile that has this key. The factor is the inverse of `key_of`'s, modulo 2^32.
pub fn tile_of(key: u32) -> u32 { key *% 0x0e8b_2f51 }

// Returns each shard's keys, in order and without repeats.
pub fn shards_of(tiles: [u32]) -> List<List<u32>> {
  var keys = tiles.map(tile => tile *% 0x9e37_79b1).sorted()
  keys.dedup()
  var shards = List.filled(keys.size.ceil_div(8192), List<u32>())
  for key in keys { shards[Int(key) * shards.size / (1 << 32)].push(key) }
  shards
}

fn digest_of(words: [u32]) -> u32 {
  var bytes = List<u8>()
  for word in words { bytes.put_le32(word) }
  sha256.sha256(bytes).load_le32(0)
}

// Returns the bytes of the filter for these hazards.
pub fn build(hazards: [u32]) -> List<u8> {
  shards = shards_of(hazards)
  var bytes = copy "RHRF".bytes, words = List<u64>()
  bytes.put_le32(1)
  bytes.put_le32(u32(shards.size))
  for keys in shards {
    var retries = u32(0), blocks = max((keys.size * 110).ceil_div(6400) + 1, 2)
    var previous = (u32(0), 0)
    loop {
      var seed = if retries < 4 { retries } else { digest_of([retries] + keys) }
      if (seed, blocks) == previous { seed +%= 1 }
      previous = (seed, blocks)
      if solution(keys.map(key => equation_of(key, seed, blocks)), blocks) is some(solved) {
        bytes.put_le32(u32(words.size / 6))
        bytes.put_le32(seed)
        words.extend(solved)
        break
      }

      retries += 1
      if retries % 2 == 0 { blocks += blocks.ceil_div(32) }
    }
  }

  bytes.put_le32(u32(words.size / 6))
  for word in words { bytes.put_le64(word) }
  bytes.put_le32(crc.crc32(0, bytes))
  bytes
}

fn scrambled(tile: u32) -> u32 {
  key = Int(tile *% 0x9e37_79b1)
  u32(key % 65_536 * 65_536 + key / 65_536) *% 0x9e37_79b1
}

// Returns what follows the number of tiles, when their keys are in pages. The keys have to ascend.
fn paged(keys: [u32], pages: Int, middle_bits: Int) -> List<u8> {
  page_size = 65_536 << middle_bits
  var bytes = List<u8>()
  bytes.put_le32(u32(pages))
  bytes[3] = u8(middle_bits)
  for page in 0..=pages {
    bytes.put_le32(u32(keys.count(key => key / page_size < page)))
  }

  for key in keys { bytes.put_le16(u16(key % 65_536)) }

  var middles = List.filled(max((keys.size * middle_bits).ceil_div(8), 64), u8(0))
  for at in 0..keys.size * middle_bits {
    middles[at / 8] |= u8((keys[at / middle_bits] >> (16 + at % middle_bits)) & 1) << (at % 8)
  }

  bytes + middles
}

// Returns the bytes of a filter once these false alarms have been removed from it.
pub fn without(saved: [u8], false_alarms: [u32]) -> List<u8> {
  tiles = Set.of(false_alarms).keys().sorted()
  last = tiles.last() else return saved.list()

  var listed = List<u8>()
  listed.put_le32(0)
  for tile in tiles { listed.put_le32(tile) }

  var pages = 1, middle_bits = 16
  while tiles.size > 20 * pages { (pages, middle_bits) = (2 * pages, middle_bits - 1) }

  plain = paged(tiles, last / 65_536 + 1, 0)
  mixed = paged(tiles.map(scrambled).sorted(), pages, middle_bits)
  is_crowded = tiles.any(tile => tiles.count(other => other / 65_536 == tile / 65_536) > 32)
  is_mixed = mixed.size < listed.size and (mixed.size < plain.size or is_crowded)

  var bytes = saved[..saved.size - 4].list()
  bytes[4] = if is_mixed { 5 } else { 2 }
  bytes.put_le32(u32(tiles.size))
  bytes.extend(if is_mixed { mixed } else if plain.size < listed.size { plain } else { listed })
  bytes.put_le32(crc.crc32(0, bytes))
  bytes
}

// Returns the bytes of a filter once it's been given an extent, which is a first and a last tile.
// The cleared tiles have to ascend.
pub fn with_extent(
  saved: [u8],
  extent: (u32, u32),
  cleared: [u32],
  hazards: [u32] = [],
) -> List<u8> {
  (first, last) = if extent.0 <= extent.1 { extent } else { (u32(1), u32(0)) }
  if first == 0 and last == 0xffff_ffff { return saved.list() }

  // Only safe tiles count, and a run goes on across hazards.
  surveyed = Set.of(hazards)
  var ends = List<u32>()
  for tile in cleared.filter(tile => (tile < first or tile > last) and not surveyed.has(tile)) {
    if ends.last() is some(end)
        and List
          .filled_by(tile - end - 1, i => end + 1 + u32(i))
          .all(between => surveyed.has(between)) {
      ends[ends.size - 1] = tile
    } else {
      ends.extend([tile, tile])
    }
  }

  table_end = 16 + 8 * Int(saved.load_le32(8))
  blocks_end = table_end + 48 * Int(saved.load_le32(table_end - 4))
  var bytes = saved[..blocks_end].list()
  bytes[4] += if bytes[4] == 5 { 1 } else { 2 }
  for word in [first, last, u32(ends.size / 2)] + ends { bytes.put_le32(word) }
  bytes.extend(saved[blocks_end..saved.size - 4])
  bytes.put_le32(crc.crc32(0, bytes))
  bytes
}
