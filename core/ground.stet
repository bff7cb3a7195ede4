// Ground that's given as runs of tiles, and a walk over it.

import parallel
import splitmix
import ./sorted_tiles { ascend }

// `thinned` samples one run in this many. Ground that's listed a few hundred times is then nearly
// all in the sample.
const runs_per_sample = 32

// Both ends are included. If `first` is after `last`, the run holds no tiles.
pub data Run { first: u32, last: u32 }

pub const all_tiles = Run { first: 0, last: 0xffff_ffff }
pub const no_tiles = Run { first: 1, last: 0 }

pub inline fn Run.has(self, tile: u32) -> Bool { @first <= tile <= @last }

pub inline fn Run.is_empty(self) -> Bool { @first > @last }

// Whether each run holds a tile, and ends before the next one starts.
pub spec fn are_in_order(runs: [Run]) -> Bool {
  every j in 0..runs.size {
    runs[j].first <= runs[j].last and every i in 0..j { runs[i].last < runs[j].first }
  }
}

pub spec fn covers(runs: [Run], tile: u32) -> Bool {
  any run in runs { run.first <= tile <= run.last }
}

// Gives each tile of some runs once, in ascending order, however they overlap. It has finished with
// the first `done` runs, and with the tiles before `next`.
pub type Walk { runs: List<Run>, done: Size = 0, pub readonly next: Size = 0 }
  claim @done <= @runs.size, @next <= 1 << 32
  claim @runs.sorted((a, b) => Int(a.first) < Int(b.first))
  claim every i in 0..@done { @runs[i].last < @next }

pub spec fn Walk.covers(self, tile: u32) -> Bool { covers(@runs, tile) }

pub fn Walk.over(runs: [Run]) -> Walk {
  claim result.next == 0, every tile: u32 { result.covers(tile) == covers(runs, tile) }
  claim never panics
  claim terminates

  Walk.sorting(thinned(runs))
}

fn Walk.sorting(take runs: List<Run>) -> Walk {
  claim result.next == 0, every tile: u32 { result.covers(tile) == covers(old runs, tile) }
  claim never panics
  claim terminates

  parallel.sort_by_int(edit runs, run => Int(run.first))
  Walk { runs }
}

// Joins a sample of the runs, and drops the runs that lie within it. For ground that's listed many
// times that's nearly all of them, however it was cut, and it costs much less than sorting them.
fn thinned(runs: [Run]) -> List<Run> {
  claim every tile: u32 { covers(result, tile) == covers(runs, tile) }
  claim never panics
  claim terminates

  sample = Sample.of(runs)
  var kept = parallel.filter(runs, run => not sample.contains(run))
  kept.extend(sample.joined)
  kept
}

// The ground of some of a list's runs. The tiles are divided evenly among cells, and `starts` says
// how many of the joined runs start before each cell, and then how many there are.
type Sample { joined: List<Run>, starts: List<u32> }
  claim @starts.size >= 2, every start in @starts { start <= @joined.size }
  claim every cell in 1..@starts.size { @starts[cell - 1] <= @starts[cell] }

fn Sample.of(runs: [Run]) -> Sample {
  claim every tile: u32 {
    if covers(result.joined, tile) { covers(runs, tile) }
  }

  claim never panics
  claim terminates

  // A hash picks from each stretch, since a fixed step could keep landing on the same rows.
  picked = parallel.filled_by(runs.size / runs_per_sample, i => {
    runs[i * runs_per_sample + Int(splitmix.mix(u64(i)) % runs_per_sample)]
  })

  cells = picked.size + 1
  joined = Walk.sorting(picked).within(all_tiles)
  var starts = List<u32>()
  for i, run in joined { starts.grow_to(cell_of(run.first, cells) + 1, u32(i)) }
  starts.grow_to(cells + 1, u32(joined.size))
  Sample { joined, starts }
}

// Whether a run lies within one of the joined ones.
inline fn Sample.contains(self, run: Run) -> Bool {
  claim if result {
    any other in @joined { other.first <= run.first and run.last <= other.last }
  }

  claim never panics
  claim terminates

  // Few cells have several runs, so the last is tried before a search.
  cell = cell_of(run.first, @starts.size - 1)
  var end = Int(@starts[cell + 1])
  if end > 0 and @joined[end - 1].first > run.first {
    start = Int(@starts[cell])
    end = start + @joined[start..end].partition_point(other => other.first <= run.first)
  }

  end > 0 and @joined[end - 1].first <= run.first and run.last <= @joined[end - 1].last
}

inline fn cell_of(tile: u32, cells: Size) -> Size {
  claim if cells > 0 { result < cells }
  claim never panics

  Int((u64(tile) << 32).mul_high(u64(cells)))
}

pub fn Walk.is_finished(self) -> Bool {
  claim if result {
    every tile: u32 {
      if @covers(tile) { tile < @next }
    }
  }

  @done == @runs.size
}

// Returns the next `count` tiles, or all that are left.
pub fn Walk.advance(edit self, count: u32) -> List<u32> {
  require count > 0
  claim ascend(result)
  claim every tile: u32 {
    result.has(tile) == (@covers(tile) and old @next <= tile < @next)
  }

  claim every tile: u32 { @covers(tile) == (old self).covers(tile) }
  claim @next >= old @next + result.size, @next > old @next or @is_finished()
  claim never panics
  claim terminates

  var tiles = List<u32>()
  while @done < @runs.size and tiles.size < count {
    decreases @runs.size - @done + (1 << 32) - @next

    run = @runs[@done]
    start = max(@next, Int(run.first))
    end = min(Int(run.last) + 1, start + count - tiles.size)

    // The runs are sorted, so no later one has a tile in the gap that's skipped here.
    prove every tile: u32 {
      if @next <= tile < start { not covers(@runs, tile) }
    }

    push_range(edit tiles, start, end)
    @next = max(start, end)
    if @next > run.last { @done += 1 }
  }

  tiles
}

inline fn push_range(edit tiles: List<u32>, start: Size, end: Int) {
  proved require end <= 1 << 32,
    tiles.size <= start,
    ascend(tiles),
    every tile in tiles { tile < start }
  claim ascend(tiles), tiles.size == old tiles.size + max(end - start, 0)
  claim every tile: u32 {
    tiles.has(tile) == ((old tiles).has(tile) or start <= tile < end)
  }

  claim never panics

  for tile in start..end { tiles.push(u32(tile)) }
}

// Returns the walk's ground that's outside an extent. No two of these runs touch, so they don't
// depend on how that ground was listed.
pub fn Walk.outside(self, extent: Run) -> List<Run> {
  claim are_in_order(result), result.size < 1 << 32
  claim every tile: u32 {
    covers(result, tile) == (@covers(tile) and not extent.has(tile))
  }

  claim never panics
  claim terminates

  if extent.is_empty() { return @within(all_tiles) }

  var runs = List<Run>()
  if extent.first > 0 {
    runs.append(@within(Run { first: 0, last: extent.first - 1 }))
  }

  if extent.last < all_tiles.last {
    runs.append(@within(Run { first: extent.last + 1, last: all_tiles.last }))
  }

  runs
}

// Cuts the walk's runs down to some bounds, and joins those that touch or overlap.
fn Walk.within(self, bounds: Run) -> List<Run> {
  claim are_in_order(result), 2 * result.size <= max(Int(bounds.last) - bounds.first + 2, 0)
  claim every tile: u32 { covers(result, tile) == (@covers(tile) and bounds.has(tile)) }
  claim never panics
  claim terminates

  var joined = List<Run>()
  for done, run in @runs {
    // The runs are sorted, so a part can only reach the latest one.
    invariant if joined.last() is some(latest) {
      bounds.first + 2 * (joined.size - 1) <= latest.first
        and latest.last <= bounds.last
        and every i in done..@runs.size { latest.first <= max(@runs[i].first, bounds.first) }
    }

    part = Run { first: max(run.first, bounds.first), last: min(run.last, bounds.last) }
    if part.is_empty() { continue }
    if edit joined.last() is some(previous) and part.first <= Int(previous.last) + 1 {
      previous.last = max(previous.last, part.last)
    } else {
      joined.push(part)
    }
  }

  joined
}
