// Clears the corridor when the terrain's tiles have higher numbers.
import ../support/corridors { clear }
import ../support/terrains { Terrain }

fn main() {
  for (terrain, checksum) in [
    (Terrain { stride: 100_000 }, u64(0x9870_6b16_57f1_2c1f)),
    (Terrain { stride: 170_000 }, u64(0x8313_7e3d_6e7b_fa9c)),
    (Terrain { base: 3_000_000_000 }, u64(0xfac1_f4d6_c0f2_50f2)),
  ] {
    clear(terrain, terrain.corridor(400), [20_000, 20_250]).check_earlier_release(checksum)
  }
}
