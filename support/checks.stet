// What the full-size scripts share.

import ribbon { Filter, Tile }

pub fn flagged(filter: Filter, tiles: [Tile]) -> List<Tile> {
  screened = filter.screen(tiles)
  var found = List<Tile>()
  for i, tile in tiles {
    check(filter.may_be_hazard(tile) == screened[i], "screening differs from single queries")
    if screened[i] { found.push(tile) }
  }

  found
}

pub data CheckFailed { problem: Text }

pub fn check(holds: Bool, problem: Str) {
  if not holds { fail CheckFailed { problem } }
}

// Most stages take well under a second, so the default leaves room for a slow or busy machine.
pub fn timed<R: Owned, E>(stage: Str, work: fn() -> R fails E, allowed: Duration = 10s) -> R {
  start = Clock.monotonic()
  outcome = work()
  elapsed = Clock.monotonic() - start
  Console.print("{stage}: {elapsed.ms()} ms")
  check(elapsed < allowed, "too slow: {stage}")
  outcome
}
