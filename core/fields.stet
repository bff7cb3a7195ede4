// Numbers of a few bits each, packed one after another from each byte's lowest bit.

import cursor/low_bits

pub type Width = Int where 0 <= it <= 16

pub inline fn size_for(count: Size, width: Width) -> Size { (count * width + 7) / 8 }

pub spec fn field(bytes: [u8], i: Int, width: Width) -> Int {
  low_bits.number_at(bytes, i * width, width)
}

// Keeps the low bits of each number.
pub fn pack(numbers: [u16], width: Width) -> List<u8> {
  require numbers.size < 1 << 32
  claim result.size == size_for(numbers.size, width)
  claim every i in 0..numbers.size { field(result, i, width) == Int(numbers[i]) % (1 << width) }
  claim never panics
  claim terminates

  var writer = low_bits.Writer.new()
  for done, number in numbers {
    invariant writer.position() == done * width
    invariant every i in 0..done {
      writer.number_at(i * width, width) == Int(numbers[i]) % (1 << width)
    }

    spec before = writer
    writer.put(number, width)
    prove every i in 0..done {
      writer.number_at(i * width, width) == before.number_at(i * width, width)
    } by {
      low_bits.matching_bits_give_same_number(
        writer.out,
        writer.out.size,
        writer.buffer,
        before.out,
        before.out.size,
        before.buffer,
        before.position(),
        i * width,
        width,
      )
    }
  }

  spec written = writer
  writer.align()
  prove every i in 0..numbers.size {
    field(writer.out, i, width) == written.number_at(i * width, width)
  } by {
    low_bits.written_number_reads_back(
      writer.out,
      written.out,
      written.out.size,
      written.buffer,
      i * width,
      width,
    )
  }

  writer.finish()
}

pub inline fn get(bytes: [u8], i: Size, width: Width) -> Size {
  require i < 1 << 32
  claim result == field(bytes, i, width), result < 1 << width
  claim never panics

  bits = low_bits.peek_at(bytes, i * width)
  proof low_bits.buffer_has_number(bits, bytes, i * width, 64 - ((i * width) & 7), width)
  Int(bits & ((u64(1) << width) - 1))
}

pub proof fn more_bytes_change_no_field(
  packed: [u8],
  longer: [u8],
  count: Size,
  i: Size,
  width: Width,
) {
  require i < count < 1 << 32, size_for(count, width) <= packed.size, packed.is_prefix_of(longer)
  claim field(longer, i, width) == field(packed, i, width)
}
