// Ground that's given as runs of tiles, and a walk over it.

import parallel
import splitmix

// `thinned` remembers one run for every this many. If each is listed a thousand times, few then
// share a slot.
const runs_per_slot = 32

// Both ends are included. If `first` is after `last`, the run holds no tiles.
pub data Run { first: u32, last: u32 }

// Gives each tile of some runs once, in ascending order, however they overlap. It has finished with
// the first `done` runs, and with the tiles before `next`.
pub type Walk { runs: List<Run>, done: Size = 0, next: Size = 0 }

pub fn Walk.over(runs: [Run]) -> Walk {
  var sorted = thinned(runs)
  parallel.sort_by_int(edit sorted, run => Int(run.first))
  Walk { runs: sorted }
}

// Drops most repeats of a run that's listed many times, which costs much less than sorting them.
fn thinned(runs: [Run]) -> List<Run> {
  slots = runs.size / runs_per_slot + 1
  var recent = List.filled(slots, Run { first: 1, last: 0 }), kept = List<Run>()
  for run in runs {
    slot = slot_of(run, slots)
    if recent[slot] != run {
      recent[slot] = run
      kept.push(run)
    }
  }

  kept
}

inline fn slot_of(run: Run, slots: Size) -> Size {
  Int(splitmix.mix((u64(run.last) << 32) | u64(run.first)).mul_high(u64(slots)))
}

pub fn Walk.is_finished(self) -> Bool { @done == @runs.size }

// Returns the next `count` tiles, or all that are left.
pub fn Walk.advance(edit self, count: u32) -> List<u32> {
  require count > 0

  var tiles = List<u32>()
  while @done < @runs.size and tiles.size < count {
    run = @runs[@done]
    start = max(@next, Int(run.first))
    end = min(Int(run.last) + 1, start + count - tiles.size)
    for tile in start..end { tiles.push(u32(tile)) }
    @next = max(start, end)
    if @next > run.last { @done += 1 }
  }

  tiles
}
