test "each number reads back, whatever the width" (numbers: List<u16>) {
  width = each(0..=16)
  bytes = pack(numbers, width)
  expect bytes.size == (numbers.size * width).ceil_div(8)
  for i, number in numbers { expect get(bytes, i, width) == Int(number) % (1 << width) }
}

expect pack([0b001, 0b010, 0b111], 3) == [0b11_010_001, 0b1]
