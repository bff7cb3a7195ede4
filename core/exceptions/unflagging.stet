// Searches a set for each flagged tile of a list, for `screen`.

part of exceptions

// Lowers the flag of each tile that's in the set.
pub simd fn Index.unflag(self, filter: [u8], tiles: [u32], edit flags: [Bool]) {
  require flags.size == tiles.size
  proved require @is_for(filter)
  claim every i in 0..tiles.size {
    flags[i] == ((old flags)[i] and not holds(@set_in(filter), tiles[i]))
  }

  claim never panics
  claim terminates

  // A branch on each flag couldn't be predicted, so they're read 64 at a time.
  for group in 0..tiles.size / 64 {
    invariant every j in 0..tiles.size {
      flags[j] == ((old flags)[j] and not (j < 64 * group and holds(@set_in(filter), tiles[j])))
    }

    // Each search gets a loop of its own.
    some_tiles = tiles.chunk(group, 64)
    edit some_flags = flags.chunk(group, 64)
    match @search {
      :scan => @unflag_group(:scan, filter, some_tiles, edit some_flags)
      :bisect => @unflag_group(:bisect, filter, some_tiles, edit some_flags)
      :plain_lookup => @unflag_group(:plain_lookup, filter, some_tiles, edit some_flags)
      :scrambled_lookup => @unflag_group(:scrambled_lookup, filter, some_tiles, edit some_flags)
    }
  }

  for i in tiles.size / 64 * 64..tiles.size {
    if flags[i] { flags[i] = not @has(filter, tiles[i]) }
  }
}

inline fn Index.unflag_group(self, search: Search, filter: [u8], tiles: [u32], edit flags: [Bool]) {
  require tiles.size == 64, flags.size == 64
  proved require @is_for(filter), search == @search
  claim every i in 0..tiles.size {
    flags[i] == ((old flags)[i] and not holds(@set_in(filter), tiles[i]))
  }

  claim never panics
  claim terminates

  var raised = masks.bitmask_x64(k => flags[k])
  spec var from = 0
  while raised != 0 {
    invariant 0 <= from <= 64,
      every k in 0..64 { has_bit(raised, k) == (k >= from and (old flags)[k]) }
    invariant every k in 0..tiles.size {
      flags[k] == ((old flags)[k] and not (k < from and holds(@set_in(filter), tiles[k])))
    }

    decreases 64 - from

    i = masks.first_set_bit(raised)
    flags[i] = not @has_by(search, filter, tiles[i])
    raised = masks.clear_first_set_bit(raised)
    spec from = i + 1
  }
}
