// Writes the bytes that release 84e4553 saved for cleared ground, since whole filters are too large
// to keep here. Each caller gives the CRC-64 of what that release really wrote. Never change those.

import crc
import ribbon { Filter, Run, Tile }
import ./checks { check }

// Adds false alarms, in ascending order, to a filter of hazards alone.
pub fn without(alone: Filter, false_alarms: [Tile], checksum: u64) -> Filter {
  var bytes = alone.saved()[..alone.saved().size - 4].list()
  bytes[4] = 2
  bytes.put_le32(u32(false_alarms.size))

  pages = Int(false_alarms[false_alarms.size - 1]) / 65_536 + 1
  if 4 * (pages + 1) + 64 < 2 * false_alarms.size {
    bytes.put_le32(u32(pages))
    for page in 0..=pages {
      bytes.put_le32(u32(false_alarms.partition_point(tile => tile / 65_536 < page)))
    }

    for tile in false_alarms { bytes.put_le16(u16.wrap(tile)) }
    bytes.grow_by(64, 0)
  } else {
    bytes.put_le32(0)
    for tile in false_alarms { bytes.put_le32(tile) }
  }

  loaded(bytes, checksum)
}

// Adds cleared runs that are outside its extent to a filter with nothing cleared.
pub fn with_runs(limited: Filter, runs: [Run], checksum: u64) -> Filter {
  var bytes = limited.saved()[..limited.saved().size - 8].list()
  bytes.put_le32(u32(runs.size))
  for run in runs {
    bytes.put_le32(run.first)
    bytes.put_le32(run.last)
  }

  loaded(bytes, checksum)
}

fn loaded(take bytes: List<u8>, checksum: u64) -> Filter {
  bytes.put_le32(crc.crc32(0, bytes))
  check(crc.crc64(0, bytes) == checksum, "these aren't the bytes that the earlier release saved")
  Filter.load(bytes)
}
