// The bytes of a filter. They're the same in memory as when it's saved, so loading needs no second
// copy. Numbers are little-endian.
//
//   4 bytes              "RHRF"
//   4 bytes              the version, which says if there's an extent or exceptions (versions.stet)
//   4 bytes              the number of shards
//   8 bytes per shard    its first block, and its seed. It ends where the next shard begins
//   4 bytes              the number of blocks, which is where the last shard ends
//   48 bytes per block   six words, one for each fingerprint bit of the block's 64 slots
//   12 bytes or more     any extent, with the runs that are saved for outside it (coverage.stet)
//   the rest             any exceptions, which are tiles that aren't flagged (exceptions.stet)
//   4 bytes              the CRC-32 of all the bytes before

import crc
import ./coverage
import ./equation { Hasher, fingerprint_bits, key_of, min_blocks }
import ./exceptions
import ./ground { Run }
import ./shards as sharding
import ./slots
import ./solver { Solution }
import ./sorted_tiles { ascend }
import ./versions { Version }

part proofs/encoding

const magic = "RHRF"
const table_at = 12
pub const block_size = 8 * fingerprint_bits

pub type Refusal = not_a_filter | unknown_version(u32) | wrong_size | bad_checksum | bad_shard(Size)

Refusal is Shown {
  fn text(self) -> Text {
    match self {
      :not_a_filter => "this isn't a saved hazard filter"
      :unknown_version(found) =>
        "the filter has version {found} of the format, and not 1 to {versions.newest.number()}"
      :wrong_size => "the filter is damaged: its size isn't what its header says"
      :bad_checksum => "the filter is damaged: its checksum is wrong"
      :bad_shard(shard) => "the filter is damaged: shard {shard} has impossible bounds"
    }
  }
}

pub fn encode(shards: [Solution]) -> List<u8> {
  require shards.size < 1 << 31  // Each has two blocks or more, so no more could fit.
  claim is_intact(result), not has_exceptions(result), not has_extent(result)
  claim shard_count(result) == shards.size
  claim every i, shard in shards {
    hasher_of(result, i) == shard.hasher() and words_of(result, i) == shard.words
  }

  claim never panics except [too_large]
  claim terminates

  total_blocks = shards.sum(shard => shard.blocks)
  if total_blocks >= 1 << 32 { too_large(total_blocks) }

  var bytes = List<u8>(), blocks = 0
  bytes.reserve_exact(total_size(shards.size, total_blocks))
  bytes.extend(magic)
  bytes.put_le32(Version.v1.number())
  bytes.put_le32(u32(shards.size))
  for i, shard in shards {
    invariant blocks == blocks_before(shards, i), bytes.size == table_at + 8 * i
    invariant has_header(bytes, shards), has_entries(bytes, shards, i)

    bytes.put_le32(u32(blocks))
    bytes.put_le32(shard.seed)
    blocks += shard.blocks
  }

  bytes.put_le32(u32(blocks))
  for i, shard in shards {
    spec before = bytes
    bytes.put_le64s(shard.words, word => word)
    proof appending_a_shard(before, bytes, shards, i)
  }

  spec body = bytes
  bytes.put_le32(crc.crc32(0, bytes))
  proof sealing(body, bytes, shards)
  bytes
}

// Returns a filter that doesn't flag these tiles, and is otherwise the same. They have to ascend.
pub fn with_exceptions(filter: [u8], tiles: [u32]) -> List<u8> {
  require 0 < tiles.size < 1 << 32
  proved require is_intact(filter), not has_exceptions(filter), not has_extent(filter)
  proved require ascend(tiles)
  claim is_intact(result), has_exceptions(result), result.size <= filter.size + 8 + 4 * tiles.size
  claim not has_extent(result)
  claim every tile: u32 {
    flags(result, tile) == (flags(filter, tile) and not tiles.has(tile))
  }

  claim never panics
  claim terminates

  set = exceptions.encode(tiles)
  version = Version.with_sections(has_extent: false, exceptions: kind_of(set))
  var bytes = List<u8>()
  bytes.reserve_exact(filter.size + set.size)
  bytes.extend(filter[..filter.size - 4])
  bytes.store_le32(4, version.number())
  bytes.extend(set)
  bytes.put_le32(crc.crc32(0, bytes))
  proof adding_exceptions(filter, set, bytes)
  bytes
}

// Returns a filter that also flags every tile that's neither in the extent nor in one of the runs.
pub fn with_extent(filter: [u8], extent: Run, runs: [Run]) -> List<u8> {
  require runs.size < 1 << 32
  proved require is_intact(filter), not has_extent(filter), ground.are_in_order(runs)
  claim is_intact(result), has_extent(result), has_exceptions(result) == has_exceptions(filter)
  claim result.size == filter.size + 12 + 8 * runs.size
  claim every tile: u32 {
    flags(result, tile)
      == (flags(filter, tile) or not (extent.has(tile) or ground.covers(runs, tile)))
  }

  claim never panics
  claim terminates

  seen = coverage.encode(extent, runs)
  version = Version.with_sections(has_extent: true, exceptions: exceptions_kind(filter))
  var bytes = List<u8>()
  bytes.reserve_exact(filter.size + seen.size)
  bytes.extend(filter[..coverage_at(filter)])
  bytes.store_le32(4, version.number())
  bytes.extend(seen)
  bytes.extend(exceptions_in(filter))
  bytes.put_le32(crc.crc32(0, bytes))
  proof adding_coverage(filter, seen, bytes)
  bytes
}

// The format counts blocks in 32 bits, which allows for 206 GB. A filter of every tile needs
// under 4.
pub fn too_large(blocks: Int) -> never {
  proved require blocks >= 1 << 32

  panic("a filter can't have {blocks} blocks")
}

// Whether the bytes follow the format above.
pub spec fn is_intact(bytes: [u8]) -> Bool {
  table_at <= bytes.size < 1 << 40  // The 32-bit counts allow no more.
    and bytes.starts_with(magic)
    and version_of(bytes) is not none
    and has_sound_table(bytes)
    and has_sound_coverage(bytes)
    and has_sound_exceptions(bytes)
    and bytes.load_le32(bytes.size - 4) == crc.crc32_of(0, bytes[..bytes.size - 4])
}

// Whether there's room for what the table says, and each shard has its own blocks, at least two.
spec fn has_sound_table(bytes: [u8]) -> Bool {
  if bytes.size < 12 { return false }
  shards = Int(bytes.load_le32(8))
  bytes.size >= 20 + 8 * shards
    and bytes.size >= 20 + 8 * shards + 48 * Int(bytes.load_le32(12 + 8 * shards))
    and every shard in 0..shards {
      Int(bytes.load_le32(12 + 8 * shard)) + 2 <= bytes.load_le32(20 + 8 * shard)
    }
}

spec fn has_sound_coverage(bytes: [u8]) -> Bool {
  require has_sound_table(bytes)

  if not has_extent(bytes) { return true }
  exceptions_at(bytes) <= bytes.size - 4 and coverage.is_sound(coverage_in(bytes))
}

spec fn has_sound_exceptions(bytes: [u8]) -> Bool {
  require has_sound_table(bytes), has_sound_coverage(bytes)

  set = exceptions_in(bytes)
  if not has_exceptions(bytes) { return set.is_empty() }
  exceptions.is_sound(set) and kind_of(set) == exceptions_kind(bytes)
}

// Whether a filter flags a tile.
pub spec fn flags(bytes: [u8], tile: u32) -> Bool {
  opaque

  require is_intact(bytes)

  if has_extent(bytes) and not coverage.holds(coverage_in(bytes), tile) { return true }
  flags_if_seen(bytes, tile)
}

// Whether it would flag a tile that's in its coverage.
pub spec fn flags_if_seen(bytes: [u8], tile: u32) -> Bool {
  require is_intact(bytes)

  matches(bytes, tile)
    and not (has_exceptions(bytes) and exceptions.holds(exceptions_in(bytes), tile))
}

// Whether the slots of a tile's shard solve its equation.
pub spec fn matches(bytes: [u8], tile: u32) -> Bool {
  opaque

  require is_intact(bytes)

  if shard_count(bytes) == 0 { return false }
  key = key_of(tile)
  shard = sharding.shard_of(key, shard_count(bytes))
  slots.solves(words_of(bytes, shard), hasher_of(bytes, shard).equation(key))
}

pub spec fn hasher_of(bytes: [u8], shard: Size) -> Hasher {
  require is_intact(bytes), shard < shard_count(bytes)

  Hasher.new(seed(bytes, shard), block_count(bytes, shard))
}

// A shard's slots.
pub spec fn words_of(bytes: [u8], shard: Size) -> [u64] {
  opaque

  require is_intact(bytes), shard < shard_count(bytes)
  claim result.size == block_count(bytes, shard) * fingerprint_bits
  claim shard_at(bytes, shard) + 8 * result.size <= bytes.size
  claim every i in 0..result.size { result[i] == bytes.load_le64(shard_at(bytes, shard) + 8 * i) }

  proof bound_is_within_blocks(bytes, shard + 1)

  at = shard_at(bytes, shard)
  range_list(0, block_count(bytes, shard) * fingerprint_bits).map(i => bytes.load_le64(at + 8 * i))
}

// The table only compares neighbors, and this carries that along to its end.
pub proof fn bound_is_within_blocks(bytes: [u8], shard: Size) {
  require is_intact(bytes), shard <= shard_count(bytes)
  claim first_block(bytes, shard) <= first_block(bytes, shard_count(bytes))
  decreases shard_count(bytes) - shard

  if shard < shard_count(bytes) { bound_is_within_blocks(bytes, shard + 1) }
}

pub fn check(bytes: [u8]) fails Refusal {
  claim fails == not is_intact(bytes)
  claim never panics

  if not bytes.starts_with(magic) { fail :not_a_filter }
  if bytes.size < table_at { fail :wrong_size }
  if version_of(bytes) is none { fail :unknown_version(bytes.load_le32(4)) }

  shards = shard_count(bytes)
  if bytes.size < total_size(shards, 0) { fail :wrong_size }
  if bytes.size < total_size(shards, first_block(bytes, shards)) { fail :wrong_size }
  if bytes.size - 4 < exceptions_at(bytes) { fail :wrong_size }

  rest = exceptions_in(bytes)
  fits = if has_exceptions(bytes) { exceptions.has_right_size(rest) } else { rest.is_empty() }
  if not fits { fail :wrong_size }
  if has_exceptions(bytes) and kind_of(rest) != exceptions_kind(bytes) { fail :wrong_size }

  end = bytes.size - 4
  if bytes.load_le32(end) != crc.crc32(0, bytes[..end]) { fail :bad_checksum }

  // Anyone can write a correct checksum, and a wrong table would send a query out of bounds.
  for shard in 0..Int(shards) {
    if block_count(bytes, shard) < min_blocks { fail :bad_shard(shard) }
  }

  // No build writes these. A refusal of their own would break callers that match on every case.
  if has_exceptions(bytes) and not exceptions.is_in_order(rest) { fail :not_a_filter }
  if has_extent(bytes) and not coverage.is_in_order(coverage_in(bytes)) { fail :not_a_filter }
}

// Whether this says where a filter's exceptions are, or that it has none.
pub spec fn is_indexed_by(bytes: [u8], found: exceptions.Index?) -> Bool {
  require is_intact(bytes)

  index = found else return not has_exceptions(bytes)
  has_exceptions(bytes) and index.is_for(bytes) and index.set_in(bytes) == exceptions_in(bytes)
}

pub fn exceptions_index(bytes: [u8]) -> exceptions.Index? {
  proved require is_intact(bytes)
  claim is_indexed_by(bytes, result)
  claim never panics

  if not has_exceptions(bytes) { return none }
  exceptions.Index.of(exceptions_in(bytes), exceptions_at(bytes))
}

// Whether this says where a filter's coverage is, or that it has no extent.
pub spec fn is_covered_by(bytes: [u8], found: coverage.Index?) -> Bool {
  require is_intact(bytes)

  index = found else return not has_extent(bytes)
  has_extent(bytes) and index.is_for(bytes) and index.bytes_in(bytes) == coverage_in(bytes)
}

pub fn coverage_index(bytes: [u8]) -> coverage.Index? {
  proved require is_intact(bytes)
  claim is_covered_by(bytes, result)
  claim never panics

  if not has_extent(bytes) { return none }
  coverage.Index.of(coverage_in(bytes), coverage_at(bytes))
}

inline fn version_of(bytes: [u8]) -> Version? { Version.numbered(bytes.load_le32(4)) }

pub inline fn has_extent(bytes: [u8]) -> Bool { version_of(bytes)?.has_extent else false }

pub inline fn has_exceptions(bytes: [u8]) -> Bool { exceptions_kind(bytes) is not :absent }

// What a filter's version says about its exceptions.
inline fn exceptions_kind(bytes: [u8]) -> versions.Exceptions {
  version_of(bytes)?.exceptions else :absent
}

// What the version has to say, for a filter that has this set of exceptions.
inline fn kind_of(set: [u8]) -> versions.Exceptions {
  if exceptions.form_of(set) is :scrambled_pages { :scrambled } else { :unscrambled }
}

inline fn coverage_in(bytes: [u8]) -> [u8] { bytes[coverage_at(bytes)..exceptions_at(bytes)] }

inline fn exceptions_in(bytes: [u8]) -> [u8] { bytes[exceptions_at(bytes)..bytes.size - 4] }

// This is where the last block ends.
inline fn coverage_at(bytes: [u8]) -> Size { shard_at(bytes, shard_count(bytes)) }

inline fn exceptions_at(bytes: [u8]) -> Size {
  at = coverage_at(bytes)
  if has_extent(bytes) { at + coverage.size_at_start(bytes[at..]) } else { at }
}

pub inline fn shard_count(bytes: [u8]) -> u32 { bytes.load_le32(8) }

// For the shard after the last, this is the number of blocks.
pub inline fn first_block(bytes: [u8], shard: Size) -> Size {
  Int(bytes.load_le32(table_at + 8 * shard))
}

pub inline fn block_count(bytes: [u8], shard: Size) -> Int {
  first_block(bytes, shard + 1) - first_block(bytes, shard)
}

pub inline fn seed(bytes: [u8], shard: Size) -> u32 { bytes.load_le32(table_at + 8 * shard + 4) }

// Returns the offset of a shard's first block.
pub inline fn shard_at(bytes: [u8], shard: Size) -> Size {
  block_at(shard_count(bytes), first_block(bytes, shard))
}

// Returns the offset of a block's first byte.
inline fn block_at(shards: Size, block: Size) -> Size {
  table_at + 8 * shards + 4 + block * block_size
}

fn total_size(shards: Size, blocks: Size) -> Size { block_at(shards, blocks) + 4 }
