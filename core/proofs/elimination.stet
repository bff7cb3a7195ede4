// Why elimination neither gains nor loses a solution, and stays inside the rows.

part of system

// Whether a queued equation fits in `size` slots, and has got as far as `lowest_row`.
spec fn is_waiting(band: u64, tag: u64, lowest_row: Int, size: Int) -> Bool {
  row_of(tag) >= lowest_row and fits(row_of(tag), band, u8.wrap(tag), size)
}

spec fn are_waiting(bands: [u64], tags: [u64], count: Int, lowest_row: Int, size: Int) -> Bool {
  0 <= count <= min(bands.size, tags.size)
    and every i in 0..count { is_waiting(bands[i], tags[i], lowest_row, size) }
}

spec fn is_solved(band: u64, tag: u64, words: [u64]) -> Bool {
  satisfies(words, row_of(tag), band, u8.wrap(tag))
}

spec fn are_solved(bands: [u64], tags: [u64], count: Int, words: [u64]) -> Bool {
  0 <= count <= min(bands.size, tags.size)
    and every i in 0..count { is_solved(bands[i], tags[i], words) }
}

// A row's new equation, with the xor of the two, says the same as it does with the old one.
proof fn exchange_keeps_solutions(before: System, after: System, row: Int, words: [u64]) {
  spec (band, fingerprint) = (after.bands[row], after.fingerprints[row])
  spec (displaced, displaced_print) = (before.bands[row], before.fingerprints[row])

  require 0 <= row < before.size(), after.size() == before.size()
  require every other in 0..before.size() {
    other == row
      or (after.bands[other] == before.bands[other]
        and after.fingerprints[other] == before.fingerprints[other])
  }

  claim (after.is_solved_by(words)
      and (displaced == 0
        or satisfies(words, row, band ^ displaced, fingerprint ^ displaced_print)))
    == (before.is_solved_by(words) and satisfies(words, row, band, fingerprint))

  slots.empty_band(words, row, 0)
  if satisfies(words, row, after.bands[row], after.fingerprints[row]) {
    slots.xor_keeps_solutions(
      words,
      row,
      after.bands[row],
      after.fingerprints[row],
      before.bands[row],
      before.fingerprints[row],
    )
  }
}

// Two bands that both pick their first slot have an xor that starts later, and ends no later.
proof fn rest_is_waiting(band: u64, displaced: u64, tag: u64, size: Int) {
  spec skipped = (band ^ displaced).trailing_zeros()

  require band != displaced, size < 1 << 38
  require fits(row_of(tag), band, u8.wrap(tag), size), fits(row_of(tag), displaced, 0, size)

  claim is_waiting((band ^ displaced) >> skipped, tag + (u64(skipped) << 8), row_of(tag) + 1, size)

  rest = band ^ displaced
  width = size - row_of(tag)
  xor_is_within(band, displaced, min(width, 64))
  first_slot_is_within(rest, min(width, 64))
  moving_a_tag(tag, rest.trailing_zeros())
}

proof fn xor_is_within(a: u64, b: u64, width: Int) {
  require 0 < width <= 64, slots.is_within(a, width), slots.is_within(b, width)
  claim slots.is_within(a ^ b, width)
}

proof fn first_slot_is_within(band: u64, width: Int) {
  spec skipped = band.trailing_zeros()

  require band != 0, 0 < width <= 64, slots.is_within(band, width)

  claim skipped < width, (skipped == 0) == (band & 1 == 1)
  claim (band >> skipped) & 1 == 1, (band >> skipped) <<% skipped == band
  claim slots.is_within(band >> skipped, width - skipped)
}

proof fn moving_a_tag(tag: u64, skipped: Int) {
  require row_of(tag) < 1 << 38, 0 <= skipped < 64
  claim row_of(tag + (u64(skipped) << 8)) == row_of(tag) + skipped
  claim u8.wrap(tag + (u64(skipped) << 8)) == u8.wrap(tag)
}

proof fn rest_has_same_solutions(rest: u64, tag: u64, words: [u64]) {
  spec skipped = rest.trailing_zeros()

  require rest != 0, row_of(tag) < 1 << 38

  claim is_solved(rest >> skipped, tag + (u64(skipped) << 8), words) == is_solved(rest, tag, words)

  slots.skipping_keeps_solutions(words, row_of(tag), rest, u8.wrap(tag), rest.trailing_zeros())
}
