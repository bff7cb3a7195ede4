import crc
import ribbon { Filter, Refusal, Tile }

fn sample(count: Size) -> Filter { Filter.build(List.filled_by(count, i => u32(i * i))) }

// Gives edited bytes a correct checksum, as someone who tampered with them would.
fn resealed(take bytes: List<u8>) -> List<u8> {
  end = bytes.size - 4
  bytes.store_le32(end, crc.crc32(0, bytes[..end]))
  bytes
}

fn with_word(take bytes: List<u8>, at: Size, word: u32) -> List<u8> {
  bytes.store_le32(at, word)
  bytes
}

test "a loaded filter gives the same answers" (hazards: List<Tile>, others: List<Tile>) {
  built = Filter.build(hazards)
  loaded = Filter.load(built.saved())
  for tile in hazards + others {
    expect loaded.may_be_hazard(tile) == built.may_be_hazard(tile)
  }
}

test "a flipped bit is refused, wherever it is" {
  saved = sample(each(0, 100)).saved().list()
  for bit in 0..8 * saved.size {
    var damaged = copy saved
    damaged[bit / 8] ^= u8(1) << (bit % 8)
    expect Filter.load(damaged) fails _
  }
}

test "a filter that's cut short or has extra bytes is refused" {
  saved = sample(100).saved().list()
  for size in 0..4 { expect Filter.load(saved[..size]) fails :not_a_filter }
  for size in 4..saved.size { expect Filter.load(saved[..size]) fails :wrong_size }
  expect Filter.load(saved + [0]) fails :wrong_size
  expect Filter.load(saved + saved) fails :wrong_size
}

test "a refusal says what's wrong" {
  saved = sample(9000).saved().list()  // It has two shards.
  expect Filter.load(copy "a list of craters".bytes) fails :not_a_filter
  expect Filter.load(resealed(with_word(saved, 4, 3))) fails :unknown_version(3)
  expect Filter.load(resealed(with_word(saved, 4, 2))) fails :wrong_size
  expect Filter.load(resealed(with_word(saved, 8, 0xffff_ffff))) fails :wrong_size
  expect Filter.load(with_word(saved, 100, 0)) fails :bad_checksum
  expect Filter.load(resealed(with_word(saved, 20, 1))) fails :bad_shard(0)
  expect Filter.load(resealed(with_word(saved, 20, 0xffff_ffff))) fails :bad_shard(1)
}

test "a refusal reads as a sentence" {
  (refusal, words) = each(
    (Refusal.not_a_filter, "this isn't a saved hazard filter"),
    (Refusal.unknown_version(3), "the filter has version 3 of the format, and not 1 or 2"),
    (Refusal.wrong_size, "the filter is damaged: its size isn't what its header says"),
    (Refusal.bad_checksum, "the filter is damaged: its checksum is wrong"),
    (Refusal.bad_shard(3), "the filter is damaged: shard 3 has impossible bounds"),
  )

  expect "{refusal}" == words
}

// A change to the hashing would still pass every round trip, while filters that were saved before
// it would report hazards as safe. Never regenerate this file. Add one for the new version.
const first_release: [u8] = embed "version-1.filter"

test "a filter that the first release saved still flags its hazards, and is built the same way" {
  loaded = Filter.load(first_release)
  for i in 0..9000 { expect loaded.may_be_hazard(u32(i * i)) }
  expect sample(9000).saved() == first_release
}
