// Why the bytes that `encode` writes are intact, and read back as the shards that it was given.

part of layout

spec fn blocks_before(shards: [Solution], count: Int) -> Int {
  require 0 <= count <= shards.size

  shards[..count].sum(shard => shard.blocks)
}

proof fn blocks_add_up(shards: [Solution]) {
  claim blocks_before(shards, 0) == 0
  claim every i in 0..shards.size {
    blocks_before(shards, i + 1) == blocks_before(shards, i) + shards[i].blocks
  }

  claim every i in 0..shards.size + 1 {
    0 <= blocks_before(shards, i) <= blocks_before(shards, shards.size)
  }
}

spec fn has_header(bytes: [u8], shards: [Solution]) -> Bool {
  bytes.size >= table_at
    and bytes[..4] == magic
    and bytes.load_le32(4) == Version.v1.number()
    and bytes.load_le32(8) == shards.size
}

// Whether the table has the entries of the first `count` shards.
spec fn has_entries(bytes: [u8], shards: [Solution], count: Int) -> Bool {
  0 <= count <= shards.size and bytes.size >= table_at + 8 * count and every i in 0..count {
    bytes.load_le32(table_at + 8 * i) == blocks_before(shards, i)
      and bytes.load_le32(table_at + 8 * i + 4) == shards[i].seed
  }
}

spec fn has_table(bytes: [u8], shards: [Solution]) -> Bool {
  has_header(bytes, shards)
    and has_entries(bytes, shards, shards.size)
    and bytes.size >= offset_of(shards, 0)
    and bytes.load_le32(table_at + 8 * shards.size) == blocks_before(shards, shards.size)
}

spec fn offset_of(shards: [Solution], shard: Int) -> Int {
  require 0 <= shard <= shards.size

  table_at + 8 * shards.size + 4 + blocks_before(shards, shard) * block_size
}

spec fn has_words(bytes: [u8], at: Int, words: [u64]) -> Bool {
  0 <= at <= bytes.size - 8 * words.size
    and every i in 0..words.size { bytes.load_le64(at + 8 * i) == words[i] }
}

// Whether the bytes have the whole table and the words of the first `count` shards, and then end.
spec fn has_shards(bytes: [u8], shards: [Solution], count: Int) -> Bool {
  0 <= count <= shards.size
    and bytes.size == offset_of(shards, count)
    and has_table(bytes, shards)
    and every i in 0..count { has_words(bytes, offset_of(shards, i), shards[i].words) }
}

proof fn appending_keeps_table(before: [u8], after: [u8], shards: [Solution]) {
  require has_table(before, shards), before.is_prefix_of(after)
  claim has_table(after, shards)
}

proof fn appending_keeps_words(before: [u8], after: [u8], at: Int, words: [u64]) {
  require has_words(before, at, words), before.is_prefix_of(after)
  claim has_words(after, at, words)
}

proof fn appending_a_shard(before: [u8], after: [u8], shards: [Solution], shard: Int) {
  require shard < shards.size, has_shards(before, shards, shard), before.is_prefix_of(after)
  require after.size == before.size + 8 * shards[shard].words.size
  require every i, word in shards[shard].words { has_le64(after[before.size..], 8 * i, word) }
  claim has_shards(after, shards, shard + 1)

  blocks_add_up(shards)
  appending_keeps_table(before, after, shards)
  prove every i in 0..shard { has_words(after, offset_of(shards, i), shards[i].words) }
}

proof fn sealing(body: [u8], bytes: [u8], shards: [Solution]) {
  require shards.size < 1 << 31, has_shards(body, shards, shards.size), body.is_prefix_of(bytes)
  require bytes.size == body.size + 4, bytes.load_le32(body.size) == crc.crc32_of(0, body)
  claim is_intact(bytes), not has_exceptions(bytes), shard_count(bytes) == shards.size
  claim every i, shard in shards {
    hasher_of(bytes, i) == shard.hasher() and words_of(bytes, i) == shard.words
  }

  blocks_add_up(shards)
  appending_keeps_table(body, bytes, shards)

  prove has_sound_table(bytes)
  prove every i in 0..shards.size {
    hasher_of(bytes, i) == shards[i].hasher() and words_of(bytes, i) == shards[i].words
  } by {
    appending_keeps_words(body, bytes, offset_of(shards, i), shards[i].words)
  }
}

// Whether the bytes have a filter's table and blocks, in the same place.
spec fn has_same_shards(bytes: [u8], filter: [u8]) -> Bool {
  require is_intact(filter)

  bytes.size >= filter.size and every i in 8..coverage_at(filter) { bytes[i] == filter[i] }
}

proof fn adding_exceptions(filter: [u8], set: [u8], bytes: [u8]) {
  require is_intact(filter), not has_exceptions(filter), not has_extent(filter)
  require exceptions.is_sound(set), bytes.size == filter.size + set.size
  require bytes.starts_with(magic), not has_extent(bytes), exceptions_kind(bytes) == kind_of(set)
  require has_same_shards(bytes, filter), bytes[filter.size - 4..bytes.size - 4] == set
  require bytes.load_le32(bytes.size - 4) == crc.crc32_of(0, bytes[..bytes.size - 4])
  claim is_intact(bytes)
  claim every tile: u32 {
    flags(bytes, tile) == (flags(filter, tile) and not exceptions.holds(set, tile))
  }

  keeping_the_shards(filter, bytes)
}

proof fn adding_coverage(filter: [u8], seen: [u8], bytes: [u8]) {
  require is_intact(filter), not has_extent(filter), coverage.is_sound(seen)
  require bytes.size == filter.size + seen.size, bytes.starts_with(magic)
  require has_extent(bytes), exceptions_kind(bytes) == exceptions_kind(filter)
  require has_same_shards(bytes, filter)
  require bytes[coverage_at(filter)..coverage_at(filter) + seen.size] == seen
  require bytes[coverage_at(filter) + seen.size..bytes.size - 4] == exceptions_in(filter)
  require bytes.load_le32(bytes.size - 4) == crc.crc32_of(0, bytes[..bytes.size - 4])
  claim is_intact(bytes)
  claim every tile: u32 {
    flags(bytes, tile) == (flags(filter, tile) or not coverage.holds(seen, tile))
  }

  keeping_the_shards(filter, bytes)
}

proof fn keeping_the_shards(filter: [u8], bytes: [u8]) {
  require is_intact(filter), is_intact(bytes), has_same_shards(bytes, filter)
  claim every tile: u32 { matches(bytes, tile) == matches(filter, tile) }

  prove every tile: u32 { matches(bytes, tile) == matches(filter, tile) } by {
    if shard_count(filter) > 0 {
      keeping_a_shard(filter, bytes, sharding.shard_of(key_of(tile), shard_count(filter)))
    }
  }
}

proof fn keeping_a_shard(filter: [u8], bytes: [u8], shard: Size) {
  require is_intact(filter), is_intact(bytes), has_same_shards(bytes, filter)
  require shard < shard_count(filter), shard_count(bytes) == shard_count(filter)
  claim hasher_of(bytes, shard) == hasher_of(filter, shard)
  claim words_of(bytes, shard) == words_of(filter, shard)

  bound_is_within_blocks(filter, shard + 1)
  prove first_block(bytes, shard) == first_block(filter, shard)
  prove first_block(bytes, shard + 1) == first_block(filter, shard + 1)
}
