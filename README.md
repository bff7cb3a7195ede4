# ribbon
A compact filter that tells a rover which of a billion terrain tiles might be hazardous. It takes
about 6.7 bits per hazard, flags every hazard, and wrongly flags about 1 safe tile in 64. Ground that
mission control has cleared gets no false alarms, and ground that the survey hasn't reached can be
flagged.

Add it to a program with `stet add PATH/TO/THIS/FOLDER rover/ribbon`. A tile is any `u32`.

```stet
import rover/ribbon { Filter }

fn main() {
  // At mission control:
  built = Filter.build([17, 40_017, 999_999_999])
  uplink = built.saved()  // These are the bytes to write to a file, or to send.

  // On the rover. This fails with a ribbon.Refusal if the bytes are damaged.
  filter = Filter.load(uplink)
  Console.print("{filter.may_be_hazard(17)}")  // true
  Console.print("{filter.screen([16, 17, 18])}")  // [false, true, false]
}
```

| Call | What it does |
|-|-|
| `Filter.build(hazards)` | Builds a filter, on all cores. Order and repeats make no difference. |
| `Filter.build_cleared(hazards, runs)` | The same, with no false alarms on those runs of tiles. It gives a `filter` and its `conflicts`. |
| `Filter.build(hazards, extent)`, `Filter.build_cleared(hazards, runs, extent)` | The same, and flags every tile outside the survey's extent that wasn't cleared. |
| `filter.may_be_hazard(tile)` | True for every hazard. Of the other tiles that weren't cleared, it's true for about 1 in 64 inside the extent, and for all outside. |
| `filter.screen(tiles)` | The same for a list of tiles, about twice as fast on a large filter. Over 16,384 tiles are shared among the cores. |
| `filter.saved()` | The bytes to save. They're also nearly all the memory that the filter uses. |
| `Filter.load(bytes)` | Checks saved bytes and takes them over, or fails and says what's wrong. |

The demo surveys a made-up terrain, clears a corridor across a crater, sends its filter to a rover,
and draws what the rover sees: `stet build demo/main.stet -o tmp/demo && tmp/demo`.

## Cleared ground
```stet
import rover/ribbon { Filter, Run }

fn main() {
  built = Filter.build_cleared([17, 40_017, 999_999_999], [Run { first: 0, last: 999 }])
  Console.print("{built.conflicts}")  // [17]

  filter = Filter.load(built.filter.saved())
  Console.print("{filter.screen([17, 30])}")  // [true, false]. Uncleared, 30 is a false alarm.
}
```
A run includes both its ends, and holds no tiles if its first is after its last. Runs may come in any
order, touch, overlap or repeat. A hazard on cleared ground is still flagged, and is listed in
`conflicts`, in ascending order and once. Answers outside the cleared ground don't change.

The bytes depend only on which tiles are hazards and which are cleared, and clearing that changes no
answer changes none of them. If a false alarm was removed, they're version 2 or 5 of the format. A
release refuses any version that's newer than itself, and 5 and 6 are the newest, so update the rover
first. Filters that were saved earlier still load.

## The survey's extent
Nobody has looked at the ground past a survey's edge. Give either build the run of tiles that the
survey covers, and the tiles outside it are flagged. No answer inside it changes, nor do the conflicts.

```stet
import rover/ribbon { Filter, Run, Tile }

fn main() {
  hazards: List<Tile> = [17, 40_017, 999_999_999]
  extent = Run { first: 10, last: 999 }
  filter = Filter.load(Filter.build(hazards, extent).saved())
  Console.print("{filter.screen([9, 10, 999, 1000])}")  // [true, false, false, true]

  built = Filter.build_cleared(hazards, [Run { first: 990, last: 1000 }], extent)
  Console.print("{built.filter.screen([1000, 1001])}")  // [false, true]
}
```
**Cleared ground stays cleared outside the extent,** as tile 1,000 does here, so only its hazards are
flagged. To have such ground flagged, don't clear it. If the extent's first tile is after its last,
nothing has been surveyed, and every tile is outside it.

With no extent, or one that holds every tile, the bytes are as they've always been. Any other makes
them version 3 of the format, or 4 or 6 if false alarms were removed too. Releases from before extents
refuse them all, so update the rover first.

## How it works
The hazards are divided by a hash among shards of about 8,192 (core/shards.stet), after they've been
put in buckets (core/buckets.stet, core/grouping.stet) and a bitmap has found the repeats
(core/repeats.stet). Each hashes to an equation over a band of 64 six-bit slots
(core/equation.stet), which is eliminated against its shard's earlier ones. Back substitution then
solves the shard into interleaved words (core/system.stet). The shards are solved on all cores
(core/building.stet), and one that can't be solved is retried with a new seed, and then with more
room (core/solver.stet). From the fifth attempt on, the seed comes from a digest of the shard's
hazards, so that they can't be chosen to defeat one seed after another. A query reads its shard's
table entry and 96 neighboring bytes (core/probe.stet), and a list is hashed eight tiles at a time
(core/screening.stet). The format is described in core/layout.stet.

To clear ground, a build drops the runs that a sample of them already covers, and screens each
cleared tile once, a batch at a time (core/ground.stet). The false alarms that it finds are saved
after the slots, as exceptions (core/exceptions.stet). They're in a short list, or in pages that a
query nearly always searches in one step. Where the tiles' own numbers would make too many pages or
crowd them, the numbers are scrambled first. A query only searches if the slots flag its tile.

An extent is saved between the slots and the exceptions (core/coverage.stet), with runs for any safe
tiles that were cleared outside it (core/safe_ground.stet). A query only searches those runs if its
tile is outside the extent.

The proofs meet in core/slots.stet, which says what it means for slots to solve an equation. A build
is proved to write such slots, and both kinds of query to test just that. The longer lemmas are in
core/proofs/.

## Size and speed
Measured on four cores of a shared Xeon with AVX-512, where times vary by a third between runs.

| Hazards | Filter | Bits per hazard | Build |
|-:|-:|-:|-:|
| 100 | 172 bytes | 13.8 | 3 µs |
| 1,000 | 940 bytes | 7.5 | 20 µs |
| 4 million | 3.3 MB | 6.7 | 33 ms, or 95 ms on one core |
| 1 billion | 833 MB | 6.7 | 22 s |

With 4 million hazards, a query takes about 20 ns, or 8 ns through `screen`, on one core. Without
AVX-512 those are about 38 ns and 13 ns. Loading takes under a millisecond, and adds a table of 24
bytes a shard, which is 0.4% of the filter. A build needs 4 to 5 bytes of working memory for each
hazard that's listed, and about 4 more for each repeat.

The benchmark builds, saves and loads twenty such filters, and asks each about ten million tiles. It
spends about 3.5 s in the package: `stet build bench/main.stet -o tmp/bench && tmp/bench`.

### What clearing costs
About 1 cleared tile in 64 is a false alarm. Together they add at most 4 bytes each, plus 8, and
those of ten million tiles take about 2.6 each at most, however the tiles are numbered. Queries search
the saved bytes, so the rover needs only 500 more for them. With 4 million hazards:

| Cleared | Filter | Bits per hazard | Build |
|-|-:|-:|-:|
| Nothing | 3.34 MB | 6.7 | 35 ms |
| A corridor of 10 million tiles, in 25,000 runs | 3.71 MB | 7.4 | 0.1 s, or 0.3 s on one core |
| The same, under any other numbering | 3.74 MB at most | 7.48 | 0.1 s |
| The same, as 50 million runs, however they're cut | 3.71 MB | 7.4 | 0.2 s, or 0.5 s on one core |
| All billion tiles | 34.5 MB | 69 | 6 s, or 13 s on one core |

A build that clears also sorts a copy of the hazards, which takes 8 bytes each, and lists the flagged
tiles. Clearing the billion peaks at about 270 MB.

With the corridor, queries about routes or scattered tiles take 1.0 to 1.25 times as long. The worst
case is asking only about hazards or removed false alarms, in random order. These are how many times
as long that takes, singly and through `screen`:

| Columns cleared, of 25,000 rows | Hazards | Removed false alarms |
|-|-:|-:|
| 70, and much the same from 2 to 200 | 1.5 and 1.5 | 1.9 and 2.1 |
| 400, which is the corridor | 1.5 and 1.7 | 1.5 and 1.7 |
| 400, with higher numbers or a distant tile | 1.5 and 1.75 | 2.0 and 2.4 |
| 1,000 | 1.6 and 2.0 | 2.2 and 2.7 |
| 4,000 | 3.2 and 4.7 | 2.9 and 4.7 |

A filter that an earlier release saved keeps its size and its slow queries, until it's built again. To
time clearing, run `stet build bench/clearing.stet -o tmp/clearing && tmp/clearing`.
slow/clearing_times.stet times more corridors, and fails if one is over its limit.

### What an extent costs
An extent adds 12 bytes. With 4 million hazards, it adds about a millisecond to a build, and under a
tenth to a query's time.

Cleared ground outside it costs more, since the filter has to remember where that is. Each separate
run that holds a safe tile adds at most 8 bytes, and about 2 more of the rover's memory. With half of
the corridor outside the extent, that's 100 KB, and a rover's queries take up to 1.4 times as long as
with no extent. With nine tenths outside, they take up to 1.6 times as long as on the filter of the
hazards alone. To time this, run `stet build bench/extent.stet -o tmp/extent && tmp/extent`.

## How far you can rely on it
**Proved** (the claims are in ribbon.stet and proved.stet). The rules about answers hold for
`may_be_hazard` and for `screen`, before and after a save and a load.
- Every hazard is flagged, however often it was listed, whatever is cleared and whatever the extent.
- A cleared tile that isn't a hazard is never flagged, even outside the extent. Clearing changes no
  other tile's answer.
- If a build that clears gives every tile the same answer as one that doesn't, it has the same bytes.
- Up to 160,000 false alarms are encoded in at most 413,000 bytes, whatever their numbers
  (core/exceptions.stet). That's the room that 7.5 bits leaves beside 4 million hazards. How many a
  corridor has, and the whole filter's size, are only tested.
- A tile outside the extent is flagged unless it was cleared. A tile inside answers as it would with
  no extent.
- A filter of no hazards flags nothing inside its extent.
- The conflicts are just the hazards on cleared ground, in ascending order, each once.
- On any filter that loads, `screen` gives each tile the answer that `may_be_hazard` does.
- A build always ends. It only retries a shard whose equations have no solution, and each retry has
  a different seed or more room than the attempt before it (core/solver.stet).
- A build never panics, unless its filter would outgrow the format's limit of 206 GB.
- A saved filter always loads, and then gives the same answer for every tile.
- A filter is saved as version 3, 4 or 6 if its extent leaves out a tile, and never otherwise.
- A saved filter of any version is refused if any one byte is changed, if it's cut short, or if
  bytes are added.
- No bytes can make `load` panic or hang. On a filter that loaded, neither can `may_be_hazard` or
  `screen`.
- `may_be_hazard` never allocates. The compiler checks that in this package's own native builds,
  and not in yours.

**Where the proofs stop:**
- They hold whether or not the hash spreads tiles well. So they don't say how many retries a build
  needs, how large its filter is, or how many safe tiles it flags. That's also why they can't rule
  out the panic at 206 GB, though a filter of every possible tile should take under 4 GB.
- They're about one release. If the hashing changed in both the build and the queries, they'd still
  hold, while filters that were saved earlier would miss hazards.
- They assume that memory doesn't run out, that std keeps its own claims, and that a loop on several
  cores gives a plain loop's result.
- Damage to several bytes is left to a CRC-32, which misses about 1 random case in 4 billion. In a
  filter of over 512 MiB, two flipped bits can be enough. It's no defense against someone who edits
  a filter on purpose and corrects its checksum. Damage that gets through can hide hazards.
- To prove that your own code can't panic in a load or a query, give its function
  `claim never panics`. A file's `must not panic` is refused, since it counts the package's guards
  even though the claims rule them out.

**Only tested:**
- The size, the rate of false alarms and the speed, with 4 million hazards (test/full_size.stet).
- Which seed each retry gets, and that a few thousand hazards which are chosen to force retries
  still take under 7.5 bits each (ribbon.tests).
- What clearing adds to a filter's size, inside the extent and outside it, and that clearing more
  ground changes no bytes unless it changes an answer (tests/extent.tests). Clearing's times are
  measured by hand, and the gate only counts the runs that are sorted and the tiles that are searched,
  or sets loose limits. slow/whole_terrain.stet clears the billion and asks about every tile, and has
  to be run by hand too.
- What an extent adds to a filter's size, that one which holds every tile changes no bytes, and that
  all empty ones give the same bytes (tests/extent.tests, ribbon.tests). Its times are measured by
  hand. That earlier releases refuse the newer versions was tried by hand too.
- That how the hazards and the cleared ground are listed, and the number of cores, change none of a
  filter's bytes.
- That later changes keep the hashing and the format. A saved filter of each version has to flag
  its hazards still (tests/saving.tests), and a build's bytes and a query's answers are compared
  with plain versions (core/plain.tests). The scripts in test/ also load an earlier release's
  full-size filters.
- Which reason a refusal gives.
