// Builds a filter of about four million hazards on the billion-tile terrain, and checks its
// answers, its size and its speed.
import cores
import crc
import random
import ribbon { Filter, Tile }
import ../demo/terrain

const query_count = 10_000_000

// Each stage takes well under a second, so this leaves room for a slow or busy machine.
const time_allowed = 10s

// The CRC-64 of the filter that the first release built from the same survey.
const first_release: u64 = 0x70b9_af9d_7ae2_9f2c

fn main() {
  hazards = terrain.survey(10_500, seed: 7)
  surveyed = Set.of(hazards)
  var rng = random.new(8)
  safe = List
    .filled_by(query_count, _ => u32(rng.below(terrain.tile_count)))
    .filter(tile => not surveyed.has(tile))

  built = timed("build from {hazards.size.with_commas()} hazards", () => Filter.build(hazards))
  loaded = timed("load", () => Filter.load(built.saved()))
  flags = timed("screen {safe.size.with_commas()} safe tiles", () => loaded.screen(safe))
  single_flags = timed("ask one at a time", () => safe.map(tile => built.may_be_hazard(tile)))

  bits = F64(8 * built.saved().size) / F64(surveyed.size)
  percent = F64(100 * flags.count(flag => flag)) / F64(safe.size)
  Console.print("{bits.to_fixed(2)} bits per hazard, {percent.to_fixed(2)}% false alarms")

  check(hazards.all(tile => loaded.may_be_hazard(tile)), "a hazard was reported safe")
  check(flags == single_flags, "the loaded filter's answers differ from the built one's")
  check(6.6 < bits < 6.8, "the size isn't about 6.7 bits per hazard")
  check(1.5 < percent < 1.63, "false alarms aren't about 1 in 64")
  check(crc.crc64(0, built.saved()) == first_release, "the bytes differ from the first release's")
  repeated = hazards + hazards
  check(Filter.build(repeated).saved() == built.saved(), "repeats changed the filter")

  // The proofs assume that a loop on several cores gives a plain loop's result, so this tries it.
  for count in [3, 2, 1] {
    cores.at_most(count)
    on_cores = "on {count.with_noun("core", "cores")}"
    check(Filter.build(repeated).saved() == built.saved(), "the bytes differ {on_cores}")
    check(loaded.screen(safe) == single_flags, "screening's answers differ {on_cores}")
    check(loaded.screen(hazards).all(flag => flag), "screening missed a hazard {on_cores}")
  }
}

data CheckFailed { problem: Text }

fn check(holds: Bool, problem: Str) {
  if not holds { fail CheckFailed { problem } }
}

fn timed<R: Owned, E>(stage: Str, work: fn() -> R fails E) -> R {
  start = Clock.monotonic()
  outcome = work()
  elapsed = Clock.monotonic() - start
  Console.print("{stage}: {elapsed.ms()} ms")
  check(elapsed < time_allowed, "too slow: {stage}")
  outcome
}
