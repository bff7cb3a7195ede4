// Clears narrower corridors, one on a terrain of another shape, and one with a distant tile.
import ribbon { Run, Tile }
import ../support/checks { check }
import ../support/corridors { clear }
import ../support/terrains { Terrain, usual }

fn main() {
  for (width, flags, checksum) in [
    (5, 26_578, u64(0x2901_eb87_faf5_9137)),
    (20, 32_372, u64(0x9a15_6fb0_85d1_48b7)),
    (70, 51_865, u64(0xd1b7_e2cc_7d44_acd2)),
  ] {
    narrow = clear(usual, usual.corridor(width), [20_000])
    narrow.check_earlier_release(checksum)
    check(narrow.was_flagged.size == flags, "the uncleared filter's answers changed")
  }

  tall = Terrain { rows: 40_000, columns: 25_000, stride: 65_536 }
  clear(tall, tall.corridor(250), [20_000]).check_earlier_release(0x8bc1_5a03_94bf_7432)

  distant: Tile = 4_000_000_048
  runs = usual.corridor(400) + [Run { first: distant, last: distant }]
  cleared = clear(usual, runs, [20_000, 20_250])
  cleared.check_earlier_release(0x7d8c_9acc_69b3_1d3f)
  check(cleared.was_flagged.has(distant), "the distant tile wasn't a false alarm")
}
