# Notes

## Open questions
- SPEC.md asks for "roughly seven bits per hazard" and "one or two" false alarms in a hundred. Seven
  fingerprint bits would give fewer than one, and cost more than seven bits. So I took the seven as
  the whole cost: six fingerprint bits (1 false alarm in 64), plus the room that solving needs.
- SPEC.md doesn't say whether "damaged" includes deliberate tampering. I took it to mean accidents,
  so a saved filter has a CRC-32 and no signature. One that's edited and given a matching checksum
  loads, and can report hazards as safe. So can about 1 in 4 billion that are damaged at random. A
  signature or a longer checksum would need a new format.
- SPEC.md's size is for a few million hazards. Under about 1,000, a filter's fixed costs take it well
  over seven bits each: one hazard takes 124 bytes. I took it that this doesn't matter.
- SPEC.md leaves the hashing to the builder, and doesn't say whether a later release may change which
  safe tiles are false alarms. I took it that it may not, so the same hazards give the same bytes as
  in the first release. The exception is a shard that defeats its first four seeds, which in practice
  takes hazards that were chosen against the hashing. There I put the size first, and the later seeds
  depend on the hazards. Cheaper hashing would speed up single queries, but needs a new format.
- SPEC.md sets no limit on the room that retries may take, but the format can't hold a filter of over
  206 GB. I took it that a build which needs more should panic, and never return a filter that lacks
  a hazard. No known input comes near: every possible tile together should take under 4 GB.

## Rules that must always hold
1. A tile that I gave as a hazard is never reported safe, even if I listed it twice.
2. The build never gives up and never drops a hazard. If it can't solve the equations, it tries
   again with a new seed or more room.
3. A saved filter gives the same answers when it's loaded, also in a later release.
4. A damaged filter is refused, and no file can crash the rover, in loading it or in a query.
5. The filter takes roughly seven bits per hazard, and flags one or two safe tiles in a hundred.
6. Building for a few million hazards, and answering millions of queries, takes seconds at most.

## Other rules
- A tile is any 32-bit number. How the terrain is numbered is up to the caller.
- A filter depends only on the set of hazards. Their order, repeats and the number of cores change
  none of its bytes.
- A filter of no hazards flags nothing.
- A finished filter can't take more hazards. Build a new one.
