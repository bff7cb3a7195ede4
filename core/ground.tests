import random

fn walked(runs: [Run], count: u32) -> List<u32> {
  var walk = Walk.over(runs), tiles = List<u32>()
  while not walk.is_finished() {
    batch = walk.advance(count)
    expect batch.size == count or (batch.size < count and walk.is_finished())
    tiles.extend(batch)
  }

  tiles
}

// Returns those of the 256 tiles from `base` on that the runs hold.
fn covered_from(base: u32, runs: [Run]) -> List<u32> {
  List
    .filled_by(256, i => base + u32(i))
    .filter(tile => runs.any(run => run.first <= tile <= run.last))
}

test "a walk gives each tile of its runs once, in order" (ends: List<(u8, u8)>, extra: u8) {
  // The runs are among the first 256 tiles, or the last.
  base: u32 = each(0, 0xffff_ff00)
  runs = ends.map(((first, last)) => Run { first: base + first, last: base + last })
  covered = covered_from(base, runs)

  expect walked(runs, u32(extra) + 1) == covered
  expect walked(runs.flat_map(run => [run, run]) + runs, u32(extra) + 1) == covered
}

test "a walk over every tile lists only those that it's asked for" {
  var walk = Walk.over([Run { first: 0, last: 0xffff_ffff }])
  expect walk.advance(2) == [0, 1]
  expect walk.advance(3) == [2, 3, 4]
  expect not walk.is_finished()
}

test "most repeats are dropped before the sort, and no run is lost" {
  runs = List.filled_by(50, i => Run { first: u32(i / 2), last: u32(100 + i % 7) })
  kept = thinned(List.filled_by(50_000, i => runs[i % 50]))
  expect kept.size < 5000
  expect walked(kept, 100) == List.filled_by(107, i => u32(i))
}

test "a run that's listed once isn't lost among repeats" (
  ends: List<(u8, u8)>,
  repeated: (u8, u8),
) {
  base: u32 = each(0, 0x7fff_ff80, 0xffff_ff00)
  runs = (List.filled(100, repeated) + ends + List.filled(100, repeated)).map(((first, last)) => {
    Run { first: base + first, last: base + last }
  })

  covered = covered_from(base, runs)
  expect walked(runs, 100) == covered
}

// A clock would be too noisy here, so this counts the runs that a walk has had to sort.
test "repeated ground is sorted about once, however it's cut and in whatever order" (seed: u32) {
  var rng = random.new(seed), runs = List<Run>()
  (rows, longest) = (rng.between(1, 3), rng.between(40, 400))
  stride = 400 + rng.below(1 << rng.below(29))
  for _ in 0..1000 {
    for row in 0..rows {
      var column = 0
      while column < 400 {
        end = min(column + rng.between(1, longest), 400)
        runs.push(Run { first: u32(row * stride + column), last: u32(row * stride + end - 1) })
        column = end
      }
    }
  }

  match each(0..3) {
    0 => {}
    1 => rng.shuffle(edit runs)
    else => runs.sort_by(run => run.last)
  }

  expect Walk.over(runs).runs.size < runs.size / 10
  expect walked(runs, 1000) == List.filled_by(400 * rows, i => u32(i / 400 * stride + i % 400))
}

test "the ground outside an extent is given as the fewest runs" (
  ends: List<(u8, u8)>,
  extent_ends: (u8, u8),
) {
  base: u32 = each(0, 0xffff_ff00)
  runs = ends.map(((first, last)) => Run { first: base + first, last: base + last })
  extent = Run { first: base + extent_ends.0, last: base + extent_ends.1 }
  tiles = covered_from(base, runs).filter(tile => tile < extent.first or tile > extent.last)

  outside = Walk.over(runs).outside(extent)
  expect outside.flat_map(run => walked([run], 256)) == tiles
  expect outside.size == tiles.count(tile => tile == 0 or not tiles.has(tile - 1))
}

test "an extent splits a run that passes through it, even at the first and last tiles" {
  walk = Walk.over([all_tiles])
  expect walk.outside(all_tiles).is_empty()
  expect walk.outside(Run { first: 999, last: 600 }) == [all_tiles]
  expect walk.outside(Run { first: 1, last: 0xffff_fffe })
    == [Run { first: 0, last: 0 }, Run { first: 0xffff_ffff, last: 0xffff_ffff }]
}
