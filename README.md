# ribbon
A compact filter that tells a rover which of a billion terrain tiles might be hazardous. It takes
about 6.7 bits per hazard, flags every hazard, and wrongly flags about 1 safe tile in 64.

Add it to a program with `stet add PATH/TO/THIS/FOLDER rover/ribbon`. A tile is any `u32`.

```stet
import rover/ribbon { Filter }

fn main() {
  // At mission control:
  built = Filter.build([17, 40_017, 999_999_999])
  uplink = built.saved()  // These are the bytes to write to a file, or to send.

  // On the rover. This fails with a ribbon.Refusal if the bytes are damaged.
  filter = Filter.load(uplink)
  Console.print("{filter.may_be_hazard(17)}")  // true
  Console.print("{filter.screen([16, 17, 18])}")  // [false, true, false]
}
```

| Call | What it does |
|-|-|
| `Filter.build(hazards)` | Builds a filter, on all cores. Order and repeats make no difference. |
| `filter.may_be_hazard(tile)` | True for every hazard, and for about 1 safe tile in 64. |
| `filter.screen(tiles)` | The same for a list of tiles, about twice as fast on a large filter. Over 16,384 tiles are shared among the cores. |
| `filter.saved()` | The bytes to save. They're also nearly all the memory that the filter uses. |
| `Filter.load(bytes)` | Checks saved bytes and takes them over, or fails and says what's wrong. |

The demo surveys a made-up terrain, sends its filter to a rover, and draws what the rover sees near
a crater: `stet build demo/main.stet -o tmp/demo && tmp/demo`.

## How it works
The hazards are divided by a hash among shards of about 8,192 (core/shards.stet), after a bitmap has
found the repeats (core/buckets.stet). Each hashes to an equation over a band of 64 six-bit slots
(core/equation.stet), which is eliminated against its shard's earlier ones. Back substitution then
solves the shard into interleaved words (core/system.stet). A shard that can't be solved is retried
with a new seed, and then with more room (core/solver.stet). A query reads its shard's table entry
and 96 neighboring bytes (core/probe.stet), and a list is hashed eight tiles at a time
(core/screening.stet). The format is described in core/layout.stet.

## Size and speed
Measured on four cores of a shared Xeon with AVX-512, where times vary by a third between runs.

| Hazards | Filter | Bits per hazard | Build |
|-:|-:|-:|-:|
| 100 | 172 bytes | 13.8 | 3 µs |
| 1,000 | 940 bytes | 7.5 | 20 µs |
| 4 million | 3.3 MB | 6.7 | 33 ms, or 95 ms on one core |
| 1 billion | 833 MB | 6.7 | 22 s |

With 4 million hazards, a query takes about 20 ns, or 8 ns through `screen`, on one core. Without
AVX-512 those are about 38 ns and 13 ns. Loading takes under a millisecond, and adds a table of 24
bytes a shard, which is 0.4% of the filter. A build needs 4 to 5 bytes of working memory for each
hazard that's listed, and about 4 more for each repeat.

The benchmark builds, saves and loads twenty such filters, and asks each about ten million tiles. It
spends about 3.5 s in the package: `stet build bench/main.stet -o tmp/bench && tmp/bench`.

## How far you can rely on it
**Proved** (ribbon.stet and proved.stet):
- A saved filter always loads, and `may_be_hazard` then gives the same answer for every tile.
- A saved filter is refused if any one byte is changed, if it's cut short, or if bytes are added.
- No bytes can make `load` panic. On a filter that loaded, `may_be_hazard` can't panic, and it never
  allocates.

**Only tested:**
- That no hazard is reported safe, and that a build finishes, also when it has to retry. A build's
  bytes and a query's answers are compared with plain versions (core/plain.tests), and every hazard
  of a full-size survey is asked about.
- That `screen` gives the same answers as `may_be_hazard`, and can't panic.
- The size, the rate of false alarms and the speed, with 4 million hazards (test/full_size.stet).
- That later changes keep the format, so that a filter saved earlier still flags its hazards.

Damage to several bytes is left to a CRC-32, which misses about 1 random case in 4 billion. It's no
defense against someone who edits a filter on purpose and corrects its checksum.
