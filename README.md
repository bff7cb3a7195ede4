# ribbon
A rover has too little memory for a map of a billion terrain tiles. This package turns the few
million tiles that are known to be hazardous into a compact filter, of about 6.7 bits per hazard. The
filter flags every hazard. It also flags about 1 safe tile in 64, which we call a false alarm.

Mission control builds the filter and sends its bytes to the rover, which loads them and asks about
the tiles ahead.

## Build, save, load and ask
Add the package to a program with `stet add PATH/TO/THIS/FOLDER rover/ribbon`. A tile is any `u32`,
and you can number the terrain however you like.

```stet
import rover/ribbon { Filter }

fn main() {
  // At mission control:
  built = Filter.build([17, 40_017, 999_999_999])
  uplink = built.saved()  // These are the bytes to write to a file, or to send.

  // On the rover. This fails with a ribbon.Refusal if the bytes are damaged.
  filter = Filter.load(uplink)
  Console.print("{filter.may_be_hazard(17)}")  // true
  Console.print("{filter.screen([16, 17, 18])}")  // [false, true, false]
}
```

| Call | What it does |
|-|-|
| `Filter.build(hazards)` | Builds a filter, on all cores. |
| `Filter.build_cleared(hazards, runs)` | Builds one with no false alarms on those runs of tiles. It returns a `filter` and its `conflicts`. |
| `Filter.build(hazards, extent)`, `Filter.build_cleared(hazards, runs, extent)` | Builds one that also flags every tile outside the survey's extent, unless it was cleared. |
| `filter.saved()` | Returns the bytes to save. They're also nearly all the memory that the filter uses. |
| `Filter.load(bytes)` | Checks saved bytes and takes them over, or fails and says what's wrong. |
| `filter.may_be_hazard(tile)` | Returns true if the filter flags the tile. False means that it wasn't given as a hazard. |
| `filter.screen(tiles)` | Answers for a list of tiles, about twice as fast on a large filter. A list of over 16,384 is shared among the cores. |

A filter's bytes depend only on which tiles are hazards, which are cleared and which are in the
extent. Their order, any repeats and the number of cores make no difference.

The demo surveys a made-up terrain, clears a corridor across a crater, sends its filter to a rover,
and draws what the rover sees. Run it with `stet build demo/main.stet -o tmp/demo && tmp/demo`.

### Clearing ground
If mission control has inspected some ground, such as a corridor for the rover to drive along, it can
clear that ground. The filter then has no false alarms there, and no other answer changes.

```stet
import rover/ribbon { Filter, Run }

fn main() {
  built = Filter.build_cleared([17, 40_017, 999_999_999], [Run { first: 0, last: 999 }])
  Console.print("{built.conflicts}")  // [17]

  // If it weren't cleared, tile 30 would be a false alarm.
  filter = Filter.load(built.filter.saved())
  Console.print("{filter.screen([17, 30])}")  // [true, false]
}
```
A run includes both its ends, and holds no tiles if its first is after its last. Runs may come in any
order, touch, overlap or repeat.

A hazard on cleared ground is a conflict. It's still flagged, and the build doesn't fail. It lists
the conflicts in ascending order, each once.

### Giving the survey's extent
Nobody has looked at the ground past a survey's edge. Give either build the run of tiles that the
survey covers, and the tiles outside it are flagged. No answer inside it changes, nor do the conflicts.

```stet
import rover/ribbon { Filter, Run, Tile }

fn main() {
  hazards: List<Tile> = [17, 40_017, 999_999_999]
  extent = Run { first: 10, last: 999 }
  filter = Filter.load(Filter.build(hazards, extent).saved())
  Console.print("{filter.screen([9, 10, 999, 1000])}")  // [true, false, false, true]

  built = Filter.build_cleared(hazards, [Run { first: 990, last: 1000 }], extent)
  Console.print("{built.filter.screen([1000, 1001])}")  // [false, true]
}
```
**Cleared ground stays cleared outside the extent,** as tile 1,000 does here, so only its hazards are
flagged. To have such ground flagged, don't clear it.

If you give no extent, every tile is inside it. If the extent's first tile is after its last, nothing
has been surveyed, and every tile is outside it.

## Versions of the saved format
**Update the rover before mission control.** A release loads every filter that an earlier one saved,
but it refuses a version of the format that's newer than itself. The build picks the version from
what the filter has to hold:

| False alarms that clearing removed | With no extent | With an extent |
|-|-:|-:|
| There are none. | 1 | 3 |
| They're kept under the tiles' own numbers. | 2 | 4 |
| They're kept under scrambled numbers, where that's smaller or faster. | 5 | 6 |

An extent that holds every tile counts as none, and changes no bytes. A filter that an earlier release
saved keeps its size and its speed, so build it again to get this release's.

## What's proved and what's only tested
### Proved
The compiler proves these rules for every input, from the claims in ribbon.stet and proved.stet. The
rules about answers hold for `may_be_hazard` and for `screen`, before and after a save and a load.

These are about answers:
- Every hazard is flagged, however often it was listed, whatever is cleared and whatever the extent.
- A cleared tile that isn't a hazard is never flagged, even outside the extent. Clearing changes no
  other tile's answer.
- A tile outside the extent is flagged unless it was cleared. A tile inside answers as it would with
  no extent.
- A filter of no hazards flags nothing inside its extent.
- On any filter that loads, `screen` gives each tile the answer that `may_be_hazard` does.
- `may_be_hazard` never allocates. The compiler checks that in this package's own native builds,
  and not in yours.

These are about building:
- A build always ends. It only retries equations that have no solution, and each retry has a
  different seed or more room than the attempt before it (core/solver.stet).
- A build never panics, unless its filter would outgrow the format's limit of 206 GB.
- The conflicts are just the hazards on cleared ground, in ascending order, each once.
- If a build that clears gives every tile the same answer as one that doesn't, it has the same bytes.
- Up to 160,000 removed false alarms take at most 413,000 bytes, whatever their numbers
  (core/exceptions/writing.stet). That's the room that 7.5 bits per hazard leaves beside 4 million
  hazards. How many a corridor has, and the whole filter's size, are only tested.

These are about saving and loading:
- A saved filter always loads, and then gives the same answer for every tile.
- A filter is saved in a version with an extent if its extent leaves out a tile, and never otherwise.
- A saved filter is refused if any one byte is changed, if it's cut short, or if bytes are added.
- No bytes can make `load` panic or hang. On a filter that loaded, neither can `may_be_hazard` or
  `screen`.

To prove that your own code can't panic in a load or a query, give its function `claim never panics`.
A file's `must not panic` is refused, since it counts the package's guards even though the claims
rule them out.

### Where the proofs stop
- They hold whether or not the hash spreads tiles well. So they don't say how many retries a build
  needs, how large its filter is, or how many safe tiles it flags. That's also why they can't rule
  out the panic at 206 GB, though a filter of every possible tile should take under 4 GB.
- They're about one release. If the hashing changed in both the build and the queries, they'd still
  hold, while filters that were saved earlier would miss hazards.
- They assume that memory doesn't run out, that Stet's standard library keeps its own claims, and
  that a loop on several cores gives a plain loop's result.
- Damage to several bytes is left to a CRC-32, which misses about 1 random case in 4 billion. In a
  filter of over 512 MiB, two flipped bits can be enough. Damage that gets through can hide hazards.
- The checksum is for accidents. A filter has no signature, so someone who edits one on purpose and
  corrects its checksum can get it loaded.

### Only tested
- The size, the rate of false alarms and the speed are tested with 4 million hazards, and so is what
  clearing or an extent adds to the size.
- Tests check which seed each retry gets, and that a few thousand hazards which are chosen to force
  retries still take under 7.5 bits each.
- Tests check that the bytes don't depend on how the hazards and the cleared ground are listed, or on
  the number of cores.
- They also check that clearing more ground changes no bytes unless it changes an answer, that an
  extent which holds every tile changes none, and that all empty extents give the same bytes.
- The hashing and the format are kept from changing by a saved filter of each version, by checksums
  of earlier releases' full-size filters, and by slow, plain versions of the build and the query.
- The number that each version is saved under is tested, and so is the reason that a refusal gives.
- The time that clearing or an extent adds is measured by hand. The automatic tests only set loose
  limits, and count how many runs are sorted and how many tiles are searched.
- Clearing all billion tiles is tested by a script that's run by hand. That earlier releases refuse
  the newer versions was tried by hand too.

## Size and speed
These figures come from four cores of a shared Xeon with AVX-512, where times vary by a third between
runs. To take your own, build and run a file in bench/, as in
`stet build bench/main.stet -o tmp/bench && tmp/bench`.

| Hazards | Filter | Bits per hazard | Build |
|-:|-:|-:|-:|
| 100 | 172 bytes | 13.8 | 3 µs |
| 1,000 | 940 bytes | 7.5 | 20 µs |
| 4 million | 3.3 MB | 6.7 | 33 ms, or 95 ms on one core |
| 1 billion | 833 MB | 6.7 | 22 s |

With 4 million hazards, a query takes about 20 ns on one core, or 8 ns through `screen`. Without
AVX-512 those are about 38 ns and 13 ns. Loading takes under a millisecond, and adds 0.4% to the
memory that the bytes take. A build needs 4 to 5 bytes of working memory for each hazard that's
listed, and about 4 more for each repeat.

### What clearing costs
About 1 cleared tile in 64 is a false alarm, which the filter has to remember. Together they add at
most 4 bytes each, plus 8. For ten million cleared tiles it's at most about 2.6 bytes each, however
the tiles are numbered. The rover needs only 500 bytes of memory on top of that.

The figures below are for 4 million hazards, on a terrain of 25,000 rows and 40,000 columns. The
corridor is 400 of those columns, which makes ten million tiles (bench/clearing.stet).

| What's cleared | Filter | Bits per hazard | Build |
|-|-:|-:|-:|
| Nothing | 3.34 MB | 6.7 | 35 ms |
| The corridor, as one run for each row | 3.71 MB | 7.4 | 0.1 s, or 0.3 s on one core |
| The corridor, under any other numbering | 3.74 MB at most | 7.48 | 0.1 s |
| The corridor, listed over and over in 50 million runs | 3.71 MB | 7.4 | 0.2 s, or 0.5 s on one core |
| All billion tiles | 34.5 MB | 69 | 6 to 9 s, or 13 s on one core |

A build that clears also sorts a copy of the hazards, which takes 8 bytes each, and lists the flagged
tiles. Clearing the billion peaks at about 270 MB.

With the corridor cleared, queries about routes or scattered tiles take 1.0 to 1.35 times as long as
with nothing cleared. The worst case is asking only about hazards, or only about false alarms that
were removed, in random order. This table says how many times as long that takes.

| Columns cleared | Hazards, singly | Hazards, by list | Removed false alarms, singly | Removed false alarms, by list |
|-|-:|-:|-:|-:|
| 70, and much the same from 2 to 200 | 1.5 | 1.5 | 1.9 | 2.1 |
| 400, which is the corridor | 1.5 | 1.7 | 1.5 | 1.7 |
| 400, with higher numbers or a distant tile | 1.5 | 1.75 | 2.0 | 2.4 |
| 1,000 | 1.6 | 2.0 | 2.2 | 2.7 |
| 4,000 | 3.2 | 4.7 | 2.9 | 4.7 |

The last row varies the most. On another day it came to about 6 singly and 8 by list, while the rows
above it were up to about a quarter higher.

### What an extent costs
An extent adds 12 bytes to a filter, and about a millisecond to a build of 4 million hazards. A single
query takes about 1.1 times as long if the extent is the whole terrain, and up to 1.3 times if it's
half. `screen` takes at most about 1.05 times as long (bench/extent.stet).

Cleared ground outside the extent costs more, since the filter has to remember where that is. Each
separate run that holds a safe tile adds at most 8 bytes, and about 2 more of the rover's memory.

With half of the corridor outside the extent, that's 100 KB, and a rover's queries take up to 1.4 times
as long as with no extent.

With nine tenths outside, single queries about the corridor take about 1.9 times as long as on a filter
of the hazards alone. Runs of the benchmark have given from 1.75 to 2.2. Routes and scattered tiles
are no slower singly, and `screen` takes up to 1.65 times as long.

## Working on the package
### How it works
ribbon.stet has the calls that users make, and core/ has the rest.

A build divides the hazards by a hash among shards of about 8,192 (core/shards.stet). On the way it
puts them in buckets and drops the repeats (core/buckets.stet). Each hazard hashes to an equation
over a band of 64 six-bit slots (core/equation.stet). The equation is eliminated against its shard's
earlier ones, and back substitution then solves the shard into interleaved words (core/system.stet).

The shards are solved on all cores (core/building.stet). One that can't be solved is retried with a
new seed, and then with more room (core/solver.stet). From the fifth attempt on, the seed comes from
a digest of the shard's hazards, so that they can't be chosen to defeat one seed after another.

A query tests whether the slots solve its tile's equation. It reads its shard's table entry and 96
neighboring bytes (core/probe.stet). A list is hashed eight tiles at a time (core/screening.stet).

To clear ground, a build screens each cleared tile once (core/ground.stet, core/build_steps.stet). It
saves the false alarms that it finds as exceptions, in a list or in pages (core/exceptions.stet). A
query only searches them if the slots flag its tile.

An extent is saved with runs that hold any safe tiles that were cleared outside it (core/coverage.stet,
core/safe_ground.stet). A query only searches those runs if its tile is outside the extent.

The saved bytes are described in core/layout.stet, and their versions in core/versions.stet.

The proofs meet in core/slots.stet, which says what it means for slots to solve an equation. A build
is proved to write such slots, and both kinds of query to test just that. The longer lemmas are in
core/proofs/.

### Where the tests are
A change has to pass `stet prove --thorough`, and then `stet test --thorough --scripts`.

| Where | What it holds | How it's run |
|-|-|-|
| ribbon.tests, core/*.tests | Small tests that can see inside the file of the same name. core/plain.tests has the slow, plain versions that they compare with. | `stet test` runs them. |
| tests/ | Small tests that see only what a user does, and a saved filter of each version. Never regenerate those filters. | `stet test` runs them. |
| test/ | Scripts that check full-size filters, of 4 million hazards. Never regenerate their checksums. | `stet test --scripts` runs them. |
| slow/ | Scripts that take too long for that, or need the machine to themselves. They fail if an answer is wrong or a time is over its limit. | Run each by hand, as its first lines say. |
| bench/ | Benchmarks, which only print their times. | Run each by hand too. |

support/ has the made-up terrains and the helpers that these and the demo share.
