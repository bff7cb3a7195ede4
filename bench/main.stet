// Times the package on twenty surveys in a row. Each one's filter is built, saved and loaded, and
// is then asked about ten million tiles. Making up the surveys and the questions isn't timed.
//
//     stet build bench/main.stet -o tmp/bench && tmp/bench
//
// The times go to standard error. What's printed on standard output depends only on the answers, so
// `stet profile` can compare two builds.
import crc
import random { Rng }
import ribbon { Filter, Tile }
import ../support/terrains { usual }

const surveys = 20
const craters_per_survey = 10_200
const queries_per_survey = 10_000_000

type Stage = build | save_and_load | ask_scattered | ask_route | screen_scattered | screen_route

type Stopwatch { totals: List<Duration> = List.filled(Stage.all.size, 0s) }

fn Stopwatch.time<R: Owned, E>(edit self, stage: Stage, work: fn() -> R fails E) -> R {
  start = Clock.monotonic()
  outcome = work()
  @totals[Int(stage)] += Clock.monotonic() - start
  outcome
}

fn main() {
  var watch = Stopwatch {}
  for seed in 0..surveys {
    hazards = usual.survey(craters_per_survey, seed)
    built = watch.time(:build, () => Filter.build(hazards))
    filter = watch.time(:save_and_load, () => Filter.load(built.saved()))
    flagged = explore(filter, seed, edit watch)
    checksum = crc.crc32c(0, filter.saved()).hex(8)
    Console.print(
      "{hazards.size} hazards, {filter.saved().size} bytes, {checksum}, {flagged} flags"
    )
  }

  for stage in Stage.all { Log.line("{stage}: {watch.totals[Int(stage)].ms()} ms") }
  Log.line("total: {watch.totals.sum(total => total.micros()) / 1000} ms")
}

// Returns how many of the tiles were flagged.
fn explore(filter: Filter, seed: Int, edit watch: Stopwatch) -> Int {
  var rng = random.stream(seed, 1), flagged = 0
  for stage in [Stage.ask_scattered, :ask_route, :screen_scattered, :screen_route] {
    var asked = 0
    while asked < queries_per_survey / 4 {
      count = rng.between(2000, 5000)
      tiles = if stage is :ask_route | :screen_route {
        usual.route(count, edit rng)
      } else {
        usual.scattered(count, edit rng)
      }

      flagged += watch.time(stage, () => {
        if stage is :ask_scattered | :ask_route {
          tiles.count(tile => filter.may_be_hazard(tile))
        } else {
          filter.screen(tiles).count(flag => flag)
        }
      })

      asked += count
    }
  }

  flagged
}
