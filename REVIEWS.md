# Reviews

## 2027-01-07, of commit 224348e
I found no missed hazard, lost data or panic. There are three small bugs, each a limit in NOTES.md
that's broken when ground outside the extent is cleared. README.md gives the cost of that ground,
but NOTES.md states these limits with no exception for it.

### What I tried
All of it was from programs that import the package, beside the release before extents (c6d40c3).
- The ticket's cases 1 to 6, case 7's size, README.md's examples and the demo.
- 6,000 random builds and ten million answers against a plain model, with and without AVX-512. They
  had tiles at both ends of the range, empty extents, and runs that touch, overlap, repeat or are
  empty. Each was asked singly and by list, before and after a load, and built again in another order.
- That the earlier release writes the same bytes with no extent, and refuses every filter whose
  extent leaves out a tile. Callers that pass either build as a function need no edits.
- Every change of one byte, every cut, and added bytes, in three filters with an extent.
- Hazards that are dense, evenly spaced, one tile 20 million times, four million in one shard, or
  chosen to crowd a shard's slots. No build took a second. From 3,000 hazards up, none took over
  6.91 bits each, and about 1 safe tile in 64 was flagged.
- Clearing ten million single tiles, five million nested runs, the billion, and all 2^32 tiles.
  Builds in eight tasks. A filter of 700 million hazards.

### Bugs, worst first
The *hazards* below are case 7's, the four million multiples of 250. The *corridor* is its columns
20,000 to 20,399 of all 25,000 rows.

1. **The corridor outgrows 7.5 bits per hazard while the survey is unfinished.**
   - Input: `Filter.build_cleared(hazards, corridor, Run { first: 0, last: 499_999_999 })`.
   - Right: at most 3,750,000 bytes. NOTES.md says that four million hazards and such a corridor
     "take at most 7.5 bits per hazard", and the ticket that an extent costs "next to nothing".
   - Got: 3,807,902 bytes, or 7.62 bits. It's over the limit for an extent of the first 19,737 rows
     or fewer, and reaches 3,907,894 bytes (7.82 bits) for one row.
2. **Queries about the corridor take over one and a half times as long, early in a survey.**
   - Input: the same, with the extent 0 to 99,999,999. Ask `may_be_hazard` about 500,000 random
     tiles of the corridor, timed by `compare` in bench/timing.stet.
   - Right: at most 1.5 times as long as without the corridor, as NOTES.md and the ticket say.
   - Got: 1.7 to 2.4 times as long as `Filter.build(hazards, extent)`, in five runs on a noisy
     machine with AVX-512. By list it's about 1.5. Against a filter with no extent either, it's 1.5
     to 1.8 singly and 1.6 by list, in two runs.
3. **Clearing that changes no answer adds bytes.**
   - Input: hazards 17, 40,017 and 999,999,999, the extent 10 to 999, and 40,017 to 40,017 cleared.
   - Right: the 136 bytes of `Filter.build` with that extent. The one cleared tile is a hazard, and
     NOTES.md and README.md say that clearing which removes no false alarm changes no bytes.
   - Got: 144 bytes.
   - It also breaks "at most eight bytes for each false alarm that it removes, plus 64". With case
     7's hazards and the extent 0 to 499,999,999, clearing 1,000 hazards outside it adds 8,000 bytes
     and removes none. Clearing column 20,001 of the last 12,500 rows stops 12,500 tiles from being
     flagged, and adds 100,736 bytes where 100,064 are allowed.

### For the owner to decide
These are gaps that README.md or NOTES.md names. I tried each, and each could hurt a rover.
- **Cleared ground outside the extent is called safe,** though the ticket flags every tile there.
  With the three hazards above, the empty extent 1 to 0, and 0 to 999 cleared, 17 is the only one of
  those thousand tiles that's flagged. That's right if clearing means that someone has looked. But
  a caller who clears a whole planned corridor, and counts on the extent to stop the rover at the
  survey's edge, gets no warning. This is NOTES.md's open question, and all three bugs need such
  ground, so settle it first.
- **Two flipped bits can get past the checksum of a filter of over 512 MiB.** I built one of tiles 0
  to 699,999,999 (583 MB), and flipped bits 8,000,000 and 4,302,967,295, counting from each byte's
  lowest. It loaded, and called 68 hazards safe. The bits have to be exactly that far apart, and a
  filter of a few million hazards is far too small for it.
- **An edited filter loads if its checksum is corrected.** In case 1's bytes, I changed the extent's
  last tile to 4,294,967,295 and rewrote the CRC. It loaded, and called tiles 1,000 and 1,001 safe.

## 2027-01-07, a second review, of commit bf55105
The code is the same as above, so I looked elsewhere. I found no missed hazard, wrong answer, lost
data or panic. There are two more small bugs, each a limit in NOTES.md. Neither needs an extent, so
settling the open question won't settle them.

### What I tried
All of it was from programs that import the package.
- Other ways to number the terrain, corridors of other shapes and widths, and extents of other sizes.
- Five earlier releases, back to the first (3793daf), on 623 lists of up to four million hazards,
  with sizes at the edges of a block, a shard and a bucket. All write the same bytes as today's, and
  the four that predate clearing refuse versions 2 to 4.
- 62 filters in a development build, in JavaScript and in Wasm. Their bytes and answers are the
  native build's. I couldn't try ARM, since this toolchain wouldn't build for it.
- Builds and queries inside a caller's parallel loop, and builds that a limit on time or memory
  stops partway. Those that finished were right, and so was the next one.
- 580,000 damaged filters of all four versions: stretches that were erased, dropped, doubled or
  moved, one filter half written over another, and one inside another. None loaded.
- 256,000 edited filters with corrected checksums. On the 110,590 that loaded, no query panicked and
  `screen` agreed with `may_be_hazard`. They agree on a hand-made filter of 4.6 GB too.
- A caller's release with `claim never panics`, as README.md advises. Files read through a link or
  a pipe, cut short, doubled or empty.
- Four million hazards chosen to crowd the slots without a contradiction. No build took 0.2 s.
- README.md's figures for a build's memory, which hold from four million hazards up.

### Bugs, worst first
The *hazards* and the *corridor* are case 7's, as above. Together they take 3,707,890 bytes.

1. **The corridor outgrows 7.5 bits per hazard if its tiles have higher numbers.**
   - Input: case 7's terrain, numbered `row * 100_000 + column`, with no extent.
   - Right: at most 3,750,000 bytes. NOTES.md says that four million hazards and a corridor of ten
     million tiles "take at most 7.5 bits per hazard", and that the numbering is up to the caller.
   - Got: 3,800,634 bytes, or 7.60 bits. Adding 3,000,000,000 to each of case 7's tiles gives 7.78.
     Numbered `(row << 16) | column`, its terrain just fits, at 7.497. But 40,000 rows of 25,000
     tiles, with every 250th a hazard and columns 20,000 to 20,249 cleared, take 7.62.
   - One distant tile does it too. Clearing case 7's corridor and tile 4,000,000,048, which is a
     false alarm, gives 3,891,000 bytes. So that tile adds 183,110, where README.md says that each
     removed false alarm "adds at most 4 bytes". That only holds for the total.
2. **Ground that's listed a thousand times is slow to clear if it's cut differently each time.**
   - Input: the hazards, and the corridor a thousand times over, with each row given as two runs
     that meet at a random column. That's 50 million runs, which few users would have.
   - Right: "little longer than once", as NOTES.md says. Once takes 0.11 to 0.17 s, and the owner
     accepted 0.3 s for exact repeats.
   - Got: the right bytes, in 1.4 to 2.4 s, over four runs on four cores of a noisy machine.

### For the owner to decide
- **A narrower corridor makes queries about hazards much slower.** With the hazards, and just columns
  20,000 to 20,069 cleared, asking about hazards in random order takes 4 to 5 times as long as with
  nothing cleared, and 7 to 9 times by list. The 1.7 times that the owner accepted, and that
  README.md calls the worst case, is for the full corridor. Widths of 20, 40 and 78 are slow too, and
  90 isn't. Routes and scattered tiles stayed under 1.2 times, and the narrow corridor's own tiles
  took 1.1 to 1.7. No rule covers this, but it could slow a rover among many hazards.
- **What clearing adds to a build grows with the list of hazards, repeats included.** NOTES.md allows
  under a second for ten million tiles. With each hazard listed 25 times, the corridor added 0.8 to
  1.6 s. On one core, with each listed ten times, it added 1.6 to 2.2 s. Those lists are far longer
  than the spec's few million, so I didn't count it as a bug.
