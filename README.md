# ribbon
A compact filter that tells a rover which of a billion terrain tiles might be hazardous. It takes
about 6.7 bits per hazard, flags every hazard, and wrongly flags about 1 safe tile in 64.

Add it to a program with `stet add PATH/TO/THIS/FOLDER rover/ribbon`. A tile is any `u32`.

```stet
import rover/ribbon { Filter }

fn main() {
  // At mission control:
  built = Filter.build([17, 40_017, 999_999_999])
  uplink = built.saved()  // These are the bytes to write to a file, or to send.

  // On the rover. This fails with a ribbon.Refusal if the bytes are damaged.
  filter = Filter.load(uplink)
  Console.print("{filter.may_be_hazard(17)}")  // true
  Console.print("{filter.screen([16, 17, 18])}")  // [false, true, false]
}
```

| Call | What it does |
|-|-|
| `Filter.build(hazards)` | Builds a filter, on all cores. Order and repeats make no difference. |
| `filter.may_be_hazard(tile)` | True for every hazard, and for about 1 safe tile in 64. |
| `filter.screen(tiles)` | The same for a list of tiles, about twice as fast on a large filter. |
| `filter.saved()` | The bytes to save. They're also all the memory that the filter uses. |
| `Filter.load(bytes)` | Checks saved bytes and takes them over, or fails and says what's wrong. |

The demo surveys a made-up terrain, sends its filter to a rover, and draws what the rover sees near
a crater: `stet build demo/main.stet -o tmp/demo && tmp/demo`.

## How it works
The hazards are divided by a hash among shards of about 8,192 (core/shards.stet). Each hashes to an
equation over a band of 64 six-bit slots (core/equation.stet), which is eliminated against its
shard's earlier ones. Back substitution then solves the shard into interleaved words
(core/system.stet). A shard that can't be solved is retried with a new seed, and then with more room
(core/solver.stet). A query reads its shard's table entry and 96 neighboring bytes
(core/probe.stet). The format is described in core/layout.stet.

## Size and speed
Measured on four cores of a 2.7 GHz Xeon. Queries use one core.

| Hazards | Filter | Bits per hazard | Build |
|-:|-:|-:|-:|
| 100 | 172 bytes | 13.8 | under 1 ms |
| 1,000 | 940 bytes | 7.5 | under 1 ms |
| 4 million | 3.4 MB | 6.7 | 80 ms, or 240 ms on one core |
| 1 billion | 833 MB | 6.7 | 32 s |

With 4 million hazards, a query takes about 25 ns, or 12 ns through `screen`, and loading takes under
a millisecond. A build needs about 8 bytes of working memory for each hazard that's listed.

## How far you can rely on it
**Proved** (ribbon.stet and proved.stet):
- A saved filter always loads, and gives the same answer for every tile.
- A saved filter is refused if any one byte is changed, if it's cut short, or if bytes are added.
- No bytes can make `load` panic, and no query of a filter that loaded can panic.
- `screen` gives the same answers as `may_be_hazard`, which never allocates.

**Checked on every build:** no hazard is reported safe. `build` ends by asking the new filter about
each hazard, and would panic if it missed one. It's proved that this check can't let one through.

**Only tested:**
- That a build finishes and passes that check, also when it has to retry. The solver isn't proved.
  It and the query are compared with plain versions that work on one slot at a time.
- The size, the rate of false alarms and the speed, with 4 million hazards (test/full_size.stet).
- That later changes keep the format, so that a filter saved earlier still flags its hazards.

Damage to several bytes is left to a CRC-32, which misses about 1 random case in 4 billion. It's no
defense against someone who edits a filter on purpose and corrects its checksum.
