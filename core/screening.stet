// Tests a list of tiles against a filter's bytes. It hashes eight at a time, one in each lane, and
// asks for their blocks well before it reads them.

import cpu/simd
import ./equation { placement_of }
import ./probe { Entry }
import ./shards

pub const group_size = 8

// How many groups are waiting for memory at once.
const depth = 4

// The equations of eight tiles, in the form that `probe.holds` takes.
type Group {
  ats: [Int; group_size] = [0; group_size],
  bands: [u64; group_size] = [0; group_size],
  in_first: [u64; group_size] = [0; group_size],
  placements: [u64; group_size] = [0; group_size],
}

pub simd fn screen(bytes: [u8], entries: [Entry], tiles: [u32], edit flags: [Bool]) {
  require 0 < entries.size < 1 << 32, flags.size == tiles.size

  simd.enable_gathers()
  groups = tiles.size / group_size
  var waiting = [Group {}; depth]
  for step in 0..groups + depth {
    // The oldest group is tested, and then replaced. The newest one's prefetches go between the
    // tests, since the processor would stall on a burst of them.
    newest = (step + depth - 1) % depth
    for i in 0..group_size {
      probe.prefetch(bytes, waiting[newest].ats[i])
      if step >= depth {
        flags[(step - depth) * group_size + i] = waiting[step % depth].holds(bytes, i)
      }
    }

    if step < groups {
      waiting[step % depth].hash(entries, tiles.chunk(step, group_size))
    }
  }

  for i in groups * group_size..tiles.size {
    flags[i] = probe.may_be_hazard(bytes, entries, tiles[i])
  }
}

inline fn Group.hash(edit self, entries: [Entry], tiles: [u32]) {
  require 0 < entries.size < 1 << 32, tiles.size == group_size

  for k in 0..group_size {
    key = shards.key_of(tiles[k])
    entry = entries[shards.shard_of(key, u32(entries.size))]
    state = entry.hasher.state_of(key)
    @placements[k] = placement_of(state)
    start = entry.hasher.start_by_halves(@placements[k])
    @ats[k] = entry.block_at(start)
    @bands[k] = probe.aligned_band(state, start)
    @in_first[k] = probe.first_block_bits(start)
  }
}

inline fn Group.holds(self, bytes: [u8], i: Size) -> Bool {
  probe.holds(bytes, @ats[i], [@bands[i]; 8], @in_first[i], @placements[i])
}
