// What a load checks, before any query searches a set.

part of exceptions

// Whether the header is possible, and the size is what it says.
pub fn has_right_size(bytes: [u8]) -> Bool {
  claim result == is_sized(bytes)
  claim never panics

  bytes.size >= header_size
    and are_possible(page_count(bytes), middle_bits_byte(bytes))
    and bytes.size == size_for(tile_count(bytes), page_count(bytes), middle_bits(bytes))
}

// Whether the tiles are all there, each page is within them, and they ascend. A search relies on
// that.
pub fn is_in_order(bytes: [u8]) -> Bool {
  claim result == is_sound(bytes)
  claim never panics
  claim terminates

  if not has_right_size(bytes) { return false }
  if form_of(bytes) is :list {
    for i in 1..tile_count(bytes) {
      if listed(bytes, i - 1) >= listed(bytes, i) { return false }
    }
  }

  for page in 0..page_count(bytes) {
    if not page_is_in_order(bytes, page) { return false }
  }

  true
}

fn page_is_in_order(bytes: [u8], page: Size) -> Bool {
  proved require is_sized(bytes), page < page_count(bytes)
  claim result == is_sound_page(bytes, page)
  claim never panics

  (start, end) = (page_start(bytes, page), page_start(bytes, page + 1))
  if not start <= end <= tile_count(bytes) { return false }
  for i in start + 1..end {
    invariant every k in start..i {
      every j in start..k { place(bytes, j) < place(bytes, k) }
    }

    if place(bytes, i - 1) >= place(bytes, i) { return false }
  }

  true
}
