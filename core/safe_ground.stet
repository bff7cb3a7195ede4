// The runs to save for cleared ground outside an extent. A hazard is flagged whether or not it was
// cleared, so they mustn't depend on that.

import ./ground { Run, are_in_order, covers }

// Returns runs that have the same safe tiles. Each starts and ends on one, and no two have only
// hazards between them. The hazards have to be sorted.
pub fn runs_for(cleared: [Run], hazards: [u32]) -> List<Run> {
  proved require are_in_order(cleared), hazards.sorted((a, b) => a < b)
  claim are_in_order(result), result.size < 1 << 32
  claim every tile: u32 {
    hazards.has(tile) or covers(result, tile) == covers(cleared, tile)
  }

  claim every run in result { not hazards.has(run.first) }
  claim never panics
  claim terminates

  // `next` is the first safe tile that's left, and `resume` the first after the latest run.
  var runs = List<Run>(), passed = 0, next = 0, resume = 0
  for run in cleared {
    next = first_safe(hazards, edit passed, max(next, Int(run.first)))
    while next <= run.last {
      invariant has_passed(hazards, passed, next), resume <= next, is_kept(runs, hazards, resume)
      invariant run.first <= next, passed == hazards.size or next < hazards[passed]
      invariant every tile: u32 {
        hazards.has(tile) or covers(runs, tile) == (tile < next and covers(cleared, tile))
      }

      decreases (1 << 32) - next

      last = if hazards.get(passed) is some(hazard) { min(run.last, hazard - 1) } else { run.last }
      if edit runs.last() is some(latest) and next == resume {
        latest.last = last
      } else {
        runs.push(Run { first: u32(next), last })
      }

      next = first_safe(hazards, edit passed, Int(last) + 1)
      resume = next
    }
  }

  runs
}

// Returns the first tile from `start` on that isn't a hazard, or 2^32. It passes the hazards
// before.
fn first_safe(hazards: [u32], edit passed: Int, start: Int) -> Int {
  proved require hazards.sorted((a, b) => a < b), has_passed(hazards, passed, start)
  claim start <= result, has_passed(hazards, passed, result)
  claim passed == hazards.size or result < hazards[passed]
  claim every tile: u32 {
    if start <= tile < result { hazards.has(tile) }
  }

  claim never panics
  claim terminates

  var tile = start
  while passed < hazards.size and hazards[passed] <= tile {
    decreases hazards.size - passed

    if hazards[passed] == tile { tile += 1 }
    passed += 1
  }

  tile
}

spec fn has_passed(hazards: [u32], passed: Int, tile: Int) -> Bool {
  0 <= passed <= hazards.size
    and 0 <= tile <= 1 << 32
    and every i in 0..passed { hazards[i] < tile }
}

// Whether these runs can be kept, and only hazards lie between them and `resume`.
spec fn is_kept(runs: [Run], hazards: [u32], resume: Int) -> Bool {
  latest = runs.last() else return true
  are_in_order(runs)
    and 2 * (runs.size - 1) <= latest.first
    and latest.last < resume
    and (every run in runs { not hazards.has(run.first) })
    and every tile: u32 {
      if latest.last < tile < resume { hazards.has(tile) }
    }
}
