// Why the bytes that `encode` writes are sound, and hold just the tiles that it was given.

part of exceptions

// Whether just the first `start` keys are in earlier pages.
spec fn is_start_of(page: Int, keys: [u32], bits: Width, start: Int) -> Bool {
  0 <= start <= keys.size
    and every i in 0..keys.size { (i < start) == (page_of(keys[i], bits) < page) }
}

// A key is its page and its place, and they sort as it does.
proof fn keys_split(a: u32, b: u32, bits: Width) {
  claim (a < b)
    == (page_of(a, bits) < page_of(b, bits)
      or (page_of(a, bits) == page_of(b, bits) and place_of(a, bits) < place_of(b, bits)))
  claim (a == b)
    == (page_of(a, bits) == page_of(b, bits) and place_of(a, bits) == place_of(b, bits))
}

proof fn a_product_is_undone(number: u32) { claim equation.key_of(number) *% 0x0e8b_2f51 == number }

proof fn keys_differ(a: u32, b: u32, bits: Width) {
  claim (key_of(a, bits) == key_of(b, bits)) == (a == b)

  // Each step is undone for both tiles.
  a_product_is_undone(a)
  a_product_is_undone(b)
  a_product_is_undone(equation.key_of(a).rotate_left(16))
  a_product_is_undone(equation.key_of(b).rotate_left(16))
  a_rotation_is_undone(equation.key_of(a))
  a_rotation_is_undone(equation.key_of(b))
}

proof fn a_rotation_is_undone(number: u32) {
  claim number.rotate_left(16).rotate_left(16) == number
}

proof fn sorted_keys(tiles: [u32], unsorted: [u32], keys: [u32], bits: Width) {
  require ascend(tiles), unsorted.size == tiles.size
  require every i in 0..tiles.size { unsorted[i] == key_of(tiles[i], bits) }
  require is_permutation(keys, unsorted), keys.sorted((a, b) => Int(a) < Int(b))
  claim ascend(keys), every tile: u32 { keys.has(key_of(tile, bits)) == tiles.has(tile) }

  prove every j in 0..tiles.size {
    every i in 0..j { unsorted[i] != unsorted[j] }
  } by {
    keys_differ(tiles[i], tiles[j], bits)
  }

  prove every tile: u32 { unsorted.has(key_of(tile, bits)) == tiles.has(tile) } by {
    prove every i in 0..tiles.size {
      (unsorted[i] == key_of(tile, bits)) == (tiles[i] == tile)
    } by {
      keys_differ(tiles[i], tile, bits)
    }
  }
}

proof fn places_read_back(bytes: [u8], keys: [u32], middles: [u8]) {
  spec bits = middle_bits(bytes)

  require is_sized(bytes), tile_count(bytes) == keys.size, page_count(bytes) > 0
  require every i in 0..keys.size { low_bits(bytes, i) == u16.wrap(keys[i]) }
  require middles.size == fields.size_for(keys.size, bits),
    middles.is_prefix_of(bytes[low_bits_at(page_count(bytes), keys.size)..])
  require every i in 0..keys.size {
    fields.field(middles, i, bits) == Int(keys[i] >> 16) % (1 << bits)
  }

  claim every i in 0..keys.size { all_places(bytes)[i] == place_of(keys[i], bits) }

  prove every i in 0..keys.size { all_places(bytes)[i] == place_of(keys[i], bits) } by {
    fields.more_bytes_change_no_field(
      middles,
      bytes[low_bits_at(page_count(bytes), keys.size)..],
      keys.size,
      i,
      bits,
    )
    place_splits(keys[i], bits)
  }
}

proof fn place_splits(key: u32, bits: Width) {
  claim place_of(key, bits) == Int(u16.wrap(key)) + page_size * (Int(key >> 16) % (1 << bits))
}

proof fn pages_read_back(bytes: [u8], keys: [u32]) {
  spec bits = middle_bits(bytes)

  require ascend(keys), is_sized(bytes), tile_count(bytes) == keys.size, page_count(bytes) > 0
  require every key in keys { page_of(key, bits) < page_count(bytes) }
  require every page in 0..page_count(bytes) + 1 {
    is_start_of(page, keys, bits, page_start(bytes, page))
  }

  require every i in 0..keys.size { all_places(bytes)[i] == place_of(keys[i], bits) }

  claim is_sound(bytes), every key: u32 { has_key(bytes, key) == keys.has(key) }

  prove every page in 0..page_count(bytes) { is_sound_page(bytes, page) } by {
    start = page_start(bytes, page)
    end = page_start(bytes, page + 1)
    prove if end < keys.size { page_of(keys[end], bits) > page }
    prove every j in start..end {
      every i in start..j { all_places(bytes)[i] < all_places(bytes)[j] }
    } by {
      keys_split(keys[i], keys[j], bits)
    }
  }

  prove every key: u32 { has_key(bytes, key) == keys.has(key) } by {
    prove every i in 0..keys.size {
      (keys[i] == key)
        == (page_of(keys[i], bits) == page_of(key, bits)
          and all_places(bytes)[i] == place_of(key, bits))
    } by {
      keys_split(keys[i], key, bits)
    }
  }
}
