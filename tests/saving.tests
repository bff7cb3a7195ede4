import crc
import ribbon { Filter, Refusal, Run, Tile }
import ../support/tiles { tiles_of }
import ./asking { flagged, run, three_hazards, version_of }

fn sample(count: Size) -> Filter { Filter.build(List.filled_by(count, i => u32(i * i))) }

// Its five exceptions are in a plain list, whose header is at byte 120.
fn listed_sample() -> Filter {
  Filter.build_cleared(three_hazards, [Run { first: 30, last: 553 }]).filter
}

const paged_runs: List<Run> = [Run { first: 0, last: 2999 }, Run { first: 140_000, last: 140_999 }]

// Its 64 exceptions are in three pages, whose header is at byte 168. The middle page is empty.
fn paged_sample() -> Filter {
  Filter.build_cleared(List.filled_by(100, i => u32(i * i)), paged_runs).filter
}

const scrambled_runs: List<Run> = [run(0, 3999), run(4_000_000_000, 4_000_003_999)]

// Its exceptions are in eight scrambled pages. With no extent, their header is at byte 120.
fn scrambled_sample(extent: Run = run(0, 0xffff_ffff)) -> Filter {
  Filter.build_cleared(three_hazards, scrambled_runs, extent).filter
}

fn extent_sample() -> Filter { Filter.build(three_hazards, run(10, 999)) }

fn cleared_sample(extent: Run) -> Filter {
  Filter.build_cleared(three_hazards, [run(15, 553)], extent).filter
}

// Its extent is at byte 120, and the saved runs on either side of that are at bytes 132 and 140.
fn straddling_sample() -> Filter { cleared_sample(run(100, 199)) }

// Gives edited bytes a correct checksum, as someone who tampered with them would.
fn resealed(take bytes: List<u8>) -> List<u8> {
  end = bytes.size - 4
  bytes.store_le32(end, crc.crc32(0, bytes[..end]))
  bytes
}

fn with_word(take bytes: List<u8>, at: Size, word: u32) -> List<u8> {
  bytes.store_le32(at, word)
  bytes
}

test "a loaded filter gives the same answers" (hazards: List<Tile>, others: List<Tile>) {
  built = Filter.build(hazards)
  loaded = Filter.load(built.saved())
  for tile in hazards + others {
    expect loaded.may_be_hazard(tile) == built.may_be_hazard(tile)
  }
}

test "a flipped bit is refused, wherever it is" {
  saved = each(
    sample(0),
    sample(100),
    listed_sample(),
    paged_sample(),
    scrambled_sample(),
    scrambled_sample(run(10, 999)),
  )
    .saved()
    .list()
  for bit in 0..8 * saved.size {
    var damaged = copy saved
    damaged[bit / 8] ^= u8(1) << (bit % 8)
    expect Filter.load(damaged) fails _
  }
}

test "a filter that's cut short or has extra bytes is refused" {
  filter = each(
    sample(100),
    listed_sample(),
    paged_sample(),
    scrambled_sample(),
    scrambled_sample(run(10, 999)),
    extent_sample(),
    cleared_sample(run(10, 999)),
    straddling_sample(),
  )
  saved = filter.saved().list()
  for size in 0..4 { expect Filter.load(saved[..size]) fails :not_a_filter }
  for size in 4..saved.size { expect Filter.load(saved[..size]) fails :wrong_size }
  expect Filter.load(saved + [0]) fails :wrong_size
  expect Filter.load(saved + saved) fails :wrong_size
}

test "a refusal says what's wrong" {
  saved = sample(9000).saved().list()  // It has two shards.
  expect Filter.load(copy "a list of craters".bytes) fails :not_a_filter
  expect Filter.load(resealed(with_word(saved, 4, 0))) fails :unknown_version(0)
  expect Filter.load(resealed(with_word(saved, 4, 7))) fails :unknown_version(7)
  expect Filter.load(resealed(with_word(saved, 4, each(2, 3, 4, 5, 6)))) fails :wrong_size
  expect Filter.load(resealed(with_word(saved, 8, 0xffff_ffff))) fails :wrong_size
  expect Filter.load(with_word(saved, 100, 0)) fails :bad_checksum
  expect Filter.load(resealed(with_word(saved, 20, 1))) fails :bad_shard(0)
  expect Filter.load(resealed(with_word(saved, 20, 0xffff_ffff))) fails :bad_shard(1)
}

test "a filter with cleared ground or an extent is refused if any byte is changed, to any value" {
  filter = each(listed_sample(), extent_sample(), cleared_sample(run(10, 999)), straddling_sample())
  saved = filter.saved().list()
  for at in 0..saved.size {
    for change in 1..256 {
      var damaged = copy saved
      damaged[at] ^= u8(change)
      expect Filter.load(damaged) fails _
    }
  }
}

test "a cleared filter has a version that earlier releases refuse, and can't pass for theirs" {
  saved = each(listed_sample(), paged_sample()).saved().list()
  expect saved.load_le32(4) == 2
  expect Filter.load(resealed(with_word(saved, 4, 1))) fails :wrong_size
}

test "exceptions that a query couldn't search are refused, even with a correct checksum" {
  listed = listed_sample().saved().list()
  expect Filter.load(resealed(with_word(listed, 120, 6))) fails :wrong_size
  expect Filter.load(resealed(with_word(listed, 124, 0xffff_ffff))) fails :wrong_size
  expect Filter.load(resealed(with_word(listed, 128, 55))) fails :not_a_filter

  // A page ends before it starts, ends after the last tile, or has its tiles out of order.
  paged = paged_sample().saved().list()
  expect Filter.load(resealed(with_word(paged, 184, 51))) fails :not_a_filter
  expect Filter.load(resealed(with_word(paged, 188, 65))) fails :not_a_filter
  expect Filter.load(resealed(with_word(paged, 192, 1))) fails :not_a_filter
}

test "scrambled exceptions take a version that earlier releases refuse, and can't pass for theirs" {
  (filter, version) = each((scrambled_sample(), 5), (scrambled_sample(run(10, 999)), 6))
  expect version_of(filter) == version
  expect Filter.load(resealed(with_word(filter.saved(), 4, each(1, 2, 3, 4)))) fails :wrong_size
  expect Filter.load(resealed(with_word(paged_sample().saved(), 4, 5))) fails :wrong_size
}

test "scrambled pages that a query couldn't search are refused, even with a correct checksum" {
  saved = scrambled_sample().saved().list()
  expect saved.load_le32(124) == 0x0d00_0008

  // There are too many middle bits, or no pages for them.
  expect Filter.load(
    resealed(with_word(saved, 124, each(0x1100_0008, 0xff00_0008, 0x0d00_0000)))
  ) fails :wrong_size

  // The first key's middle bits put it after the second.
  middles_at = 164 + 2 * Int(saved.load_le32(120))
  expect Filter.load(resealed(with_word(saved, middles_at, 0x1fff))) fails :not_a_filter
}

test "edited exceptions are refused, or else both kinds of query agree" (offset: u8, word: u32) {
  (filter, start) = each((listed_sample(), 120), (paged_sample(), 168), (scrambled_sample(), 120))
  at = start + Int(offset) % (filter.saved().size - 4 - start)
  loaded = Filter.load(resealed(with_word(filter.saved(), at, word))) catch _ { return }
  tiles = List.filled_by(2000, i => u32(i / 2 + i % 2 * 140_000))
  expect loaded.screen(tiles) == tiles.map(tile => loaded.may_be_hazard(tile))
}

test "an extent takes a version that earlier releases refuse, and can't pass for theirs" {
  (filter, version) = each((extent_sample(), 3), (cleared_sample(run(10, 999)), 4))
  expect version_of(filter) == version
  expect Filter.load(resealed(with_word(filter.saved(), 4, each(1, 2)))) fails :wrong_size
}

test "saved runs that a query couldn't search are refused, even with a correct checksum" {
  saved = straddling_sample().saved().list()
  expect Filter.load(resealed(with_word(saved, 128, each(1, 3, 0xffff_ffff)))) fails :wrong_size

  // The first run is empty, or reaches the second.
  expect Filter.load(resealed(with_word(saved, 136, each(14, 200)))) fails :not_a_filter
}

test "an edited extent is refused, or else both kinds of query agree" (offset: u8, word: u32) {
  edited = with_word(straddling_sample().saved(), 120 + Int(offset) % 28, word)
  loaded = Filter.load(resealed(edited)) catch _ { return }
  tiles = tiles_of(run(0, 999))
  expect loaded.screen(tiles) == tiles.map(tile => loaded.may_be_hazard(tile))
}

test "a refusal reads as a sentence" {
  (refusal, words) = each(
    (Refusal.not_a_filter, "this isn't a saved hazard filter"),
    (Refusal.unknown_version(7), "the filter has version 7 of the format, and not 1 to 6"),
    (Refusal.wrong_size, "the filter is damaged: its size isn't what its header says"),
    (Refusal.bad_checksum, "the filter is damaged: its checksum is wrong"),
    (Refusal.bad_shard(3), "the filter is damaged: shard 3 has impossible bounds"),
  )

  expect "{refusal}" == words
}

// The rest of this file pins a filter of each version, as the first release to have that version
// saved it. A change to the hashing would still pass every round trip, while filters that were
// saved before it would report hazards as safe. So never regenerate these files. Add one for a new
// version.

// This has hazards alone, in two shards. Never regenerate it.
const first_release: [u8] = embed "version-1.filter"

test "a filter that the first release saved still flags its hazards, and is built the same way" {
  loaded = Filter.load(first_release)
  for i in 0..9000 { expect loaded.may_be_hazard(u32(i * i)) }
  expect sample(9000).saved() == first_release
}

// This has exceptions in plain pages. Never regenerate it.
const first_cleared: [u8] = embed "version-2.filter"

test "the first cleared filter that was saved still answers the same, and is built the same way" {
  loaded = Filter.load(first_cleared)
  for i in 0..100 { expect loaded.may_be_hazard(u32(i * i)) }
  for tile in 0..3000 {
    expect loaded.may_be_hazard(u32(tile)) == (tile.isqrt().pow(2) == tile)
  }

  for tile in 140_000..141_000 { expect not loaded.may_be_hazard(u32(tile)) }
  expect paged_sample().saved() == first_cleared
}

// Version 3 has just an extent. Version 4 has a saved run on each side of its extent, and a list of
// exceptions. Never regenerate either.
const first_with_extent: [u8] = embed "version-3.filter"
const first_with_both: [u8] = embed "version-4.filter"

test "the first saved filters with an extent still answer the same, and are built the same way" {
  expect flagged(Filter.load(first_with_extent), run(8, 99)) == [8, 9, 17, 30, 54]
  expect flagged(Filter.load(first_with_extent), run(970, 1001)) == [980, 1000, 1001]
  expect flagged(Filter.load(first_with_both), run(13, 555)) == [13, 14, 17, 554, 555]
  expect extent_sample().saved() == first_with_extent
  expect straddling_sample().saved() == first_with_both
}

// Both have exceptions in scrambled pages, and version 6 has an extent too. Never regenerate
// either.
const first_scrambled: [u8] = embed "version-5.filter"
const first_scrambled_with_extent: [u8] = embed "version-6.filter"

test "the first saved filters with scrambled pages still answer the same, and are built the same way" {
  for saved in [first_scrambled, first_scrambled_with_extent] {
    expect scrambled_runs.flat_map(cleared => flagged(Filter.load(saved), cleared)) == [17]
  }

  expect flagged(Filter.load(first_scrambled), run(4000, 4999))
    == flagged(Filter.build(three_hazards), run(4000, 4999))
  expect flagged(Filter.load(first_scrambled_with_extent), run(3998, 4001)) == [4000, 4001]
  expect scrambled_sample().saved() == first_scrambled
  expect scrambled_sample(run(10, 999)).saved() == first_scrambled_with_extent
}
