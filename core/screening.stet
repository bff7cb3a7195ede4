// Tests a list of tiles against a filter's bytes. It hashes eight at a time, one in each lane, and
// asks for their blocks well before it reads them.

import cpu/simd
import ./equation { key_of, placement_of }
import ./layout
import ./probe { Entry, Test }
import ./shards

pub const group_size = 8

// How many groups are waiting for memory at once.
const depth = 4

// The equations of eight tiles, in the form that `probe.holds` takes.
type Group {
  ats: [Int; group_size] = [0; group_size],
  bands: [u64; group_size] = [0; group_size],
  in_first: [u64; group_size] = [0; group_size],
  placements: [u64; group_size] = [0; group_size],
}

spec fn Group.test(self, i: Int) -> Test {
  require 0 <= i < group_size

  Test { at: @ats[i], band: @bands[i], in_first: @in_first[i], placement: @placements[i] }
}

// Whether this group has the equations of the eight tiles from `first` on.
spec fn Group.is_for(self, entries: [Entry], tiles: [u32], first: Int) -> Bool {
  require 0 < entries.size < 1 << 32

  0 <= first <= tiles.size - group_size
    and every i in 0..group_size { @test(i) == probe.test_of(entries, tiles[first + i]) }
}

pub simd fn screen(bytes: [u8], entries: [Entry], tiles: [u32], edit flags: [Bool]) {
  require 0 < entries.size < 1 << 32, flags.size == tiles.size
  proved require probe.describes(entries, bytes)
  claim every i in 0..tiles.size { flags[i] == layout.matches(bytes, tiles[i]) }
  claim never panics
  claim terminates

  simd.enable_gathers()
  groups = tiles.size / group_size
  var waiting = [Group {}; depth]
  for step in 0..groups + depth {
    invariant every group in waiting {
      every at in group.ats { at <= bytes.size }
    }

    invariant every group in max(step - depth, 0)..min(step, groups) {
      waiting[group % depth].is_for(entries, tiles, group * group_size)
    }

    // The answers lag `depth` groups behind the hashing.
    invariant every j in 0..(step - depth) * group_size {
      flags[j] == layout.matches(bytes, tiles[j])
    }

    // The oldest group is tested, and then replaced. The newest one's prefetches go between the
    // tests, since the processor would stall on a burst of them.
    newest = (step + depth - 1) % depth
    for i in 0..group_size {
      invariant every j in 0..(step - depth) * group_size + i {
        flags[j] == layout.matches(bytes, tiles[j])
      }

      probe.prefetch(bytes, waiting[newest].ats[i])
      if step >= depth {
        prove waiting[(step - depth) % depth].is_for(entries, tiles, (step - depth) * group_size)
        proof probe.test_of_decides(bytes, entries, tiles[(step - depth) * group_size + i])
        flags[(step - depth) * group_size + i] = waiting[step % depth].holds(bytes, i)
      }
    }

    if step < groups {
      waiting[step % depth].hash(entries, tiles.chunk(step, group_size))
      prove every i in 0..group_size { waiting[step % depth].ats[i] <= bytes.size } by {
        prove waiting[step % depth].test(i) == probe.test_of(entries, tiles[step * group_size + i])
        probe.test_of_decides(bytes, entries, tiles[step * group_size + i])
      }
    }
  }

  for i in groups * group_size..tiles.size {
    invariant every j in 0..i { flags[j] == layout.matches(bytes, tiles[j]) }

    flags[i] = probe.may_be_hazard(bytes, entries, tiles[i])
  }
}

inline fn Group.hash(edit self, entries: [Entry], tiles: [u32]) {
  require 0 < entries.size < 1 << 32, tiles.size == group_size
  claim @is_for(entries, tiles, 0)
  claim never panics

  for k in 0..group_size {
    invariant every i in 0..k { @test(i) == probe.test_of(entries, tiles[i]) }

    key = key_of(tiles[k])
    entry = entries[shards.shard_of(key, u32(entries.size))]
    state = entry.hasher.state_of(key)
    @placements[k] = placement_of(state)
    start = entry.hasher.start_by_halves(@placements[k])
    @ats[k] = entry.block_at(start)
    @bands[k] = probe.aligned_band(state, start)
    @in_first[k] = probe.first_block_bits(start)
  }
}

inline fn Group.holds(self, bytes: [u8], i: Size) -> Bool {
  proved require i < group_size, @test(i).fits(bytes)
  claim result == @test(i).passes(bytes)

  probe.holds(bytes, @ats[i], [@bands[i]; 8], @in_first[i], @placements[i])
}
