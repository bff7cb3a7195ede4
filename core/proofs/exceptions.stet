// Why the bytes that `encode` writes are sound, and hold just the tiles that it was given.

part of exceptions

// Whether just the first `start` codes are in earlier pages.
spec fn is_start_of(page: Int, codes: [u32], bits: Width, start: Int) -> Bool {
  0 <= start <= codes.size
    and every i in 0..codes.size { (i < start) == (page_of(codes[i], bits) < page) }
}

// A code is its page and its place, and they sort as it does.
proof fn codes_split(a: u32, b: u32, bits: Width) {
  claim (a < b)
    == (page_of(a, bits) < page_of(b, bits)
      or (page_of(a, bits) == page_of(b, bits) and place_of(a, bits) < place_of(b, bits)))
  claim (a == b)
    == (page_of(a, bits) == page_of(b, bits) and place_of(a, bits) == place_of(b, bits))
}

// The factor is the inverse of `key_of`'s, modulo 2^32.
proof fn a_product_is_undone(number: u32) { claim equation.key_of(number) *% 0x0e8b_2f51 == number }

proof fn codes_differ(a: u32, b: u32) {
  claim (scrambled(a) == scrambled(b)) == (a == b)

  // Each step is undone for both tiles.
  a_product_is_undone(a)
  a_product_is_undone(b)
  a_product_is_undone(equation.key_of(a).rotate_left(16))
  a_product_is_undone(equation.key_of(b).rotate_left(16))
  a_rotation_is_undone(equation.key_of(a))
  a_rotation_is_undone(equation.key_of(b))
}

proof fn a_rotation_is_undone(number: u32) {
  claim number.rotate_left(16).rotate_left(16) == number
}

proof fn sorted_codes(tiles: [u32], unsorted: [u32], codes: [u32]) {
  require ascend(tiles), unsorted.size == tiles.size
  require every i in 0..tiles.size { unsorted[i] == scrambled(tiles[i]) }
  require is_permutation(codes, unsorted), codes.sorted((a, b) => Int(a) < Int(b))
  claim ascend(codes), every tile: u32 { codes.has(scrambled(tile)) == tiles.has(tile) }

  prove every j in 0..tiles.size {
    every i in 0..j { unsorted[i] != unsorted[j] }
  } by {
    codes_differ(tiles[i], tiles[j])
  }

  prove every tile: u32 { unsorted.has(scrambled(tile)) == tiles.has(tile) } by {
    prove every i in 0..tiles.size { (unsorted[i] == scrambled(tile)) == (tiles[i] == tile) } by {
      codes_differ(tiles[i], tile)
    }
  }
}

proof fn places_read_back(bytes: [u8], codes: [u32], middles: [u8]) {
  spec bits = middle_bits(bytes)

  require is_sized(bytes), tile_count(bytes) == codes.size, is_paged(bytes)
  require every i in 0..codes.size { low_bits(bytes, i) == u16.wrap(codes[i]) }
  require middles.size == fields.size_for(codes.size, bits),
    middles.is_prefix_of(bytes[low_bits_at(page_count(bytes), codes.size)..])
  require every i in 0..codes.size {
    fields.field(middles, i, bits) == Int(codes[i] >> 16) % (1 << bits)
  }

  claim every i in 0..codes.size { all_places(bytes)[i] == place_of(codes[i], bits) }

  prove every i in 0..codes.size { all_places(bytes)[i] == place_of(codes[i], bits) } by {
    fields.more_bytes_change_no_field(
      middles,
      bytes[low_bits_at(page_count(bytes), codes.size)..],
      codes.size,
      i,
      bits,
    )
    place_splits(codes[i], bits)
  }
}

proof fn place_splits(code: u32, bits: Width) {
  claim place_of(code, bits) == Int(u16.wrap(code)) + page_size * (Int(code >> 16) % (1 << bits))
}

proof fn pages_read_back(bytes: [u8], codes: [u32]) {
  spec bits = middle_bits(bytes)

  require ascend(codes), is_sized(bytes), tile_count(bytes) == codes.size, is_paged(bytes)
  require every code in codes { page_of(code, bits) < page_count(bytes) }
  require every page in 0..page_count(bytes) + 1 {
    is_start_of(page, codes, bits, page_start(bytes, page))
  }

  require every i in 0..codes.size { all_places(bytes)[i] == place_of(codes[i], bits) }

  claim is_sound(bytes), every code: u32 { has_code(bytes, code) == codes.has(code) }

  prove every page in 0..page_count(bytes) { is_sound_page(bytes, page) } by {
    start = page_start(bytes, page)
    end = page_start(bytes, page + 1)
    prove if end < codes.size { page_of(codes[end], bits) > page }
    prove every j in start..end {
      every i in start..j { all_places(bytes)[i] < all_places(bytes)[j] }
    } by {
      codes_split(codes[i], codes[j], bits)
    }
  }

  prove every code: u32 { has_code(bytes, code) == codes.has(code) } by {
    prove every i in 0..codes.size {
      (codes[i] == code)
        == (page_of(codes[i], bits) == page_of(code, bits)
          and all_places(bytes)[i] == place_of(code, bits))
    } by {
      codes_split(codes[i], code, bits)
    }
  }
}
