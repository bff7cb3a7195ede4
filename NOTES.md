# Notes

## Open questions
- Does the limit of twice as long also cover asking only about false alarms that were removed? The
  ticket times hazards, so I took it to cover those. Where false alarms are scrambled, asking about
  nothing else, in random order, takes up to 2.4 times as long.

## Rules that must always hold
1. A tile that I gave as a hazard is never reported safe, even if I listed it twice, and whatever I
   cleared.
2. The build never gives up and never drops a hazard. If it can't solve the equations, it tries
   again with a different seed or more room.
3. A saved filter gives the same answers when it's loaded, also in a later release.
4. A damaged filter is refused, and no file can crash the rover, in loading it or in a query.
5. Before any clearing, the filter takes roughly seven bits per hazard, even if the hazards were
   chosen against the hashing, and flags one or two safe tiles in a hundred inside the extent.
6. Building for a few million hazards, and answering millions of queries, takes seconds at most.
7. A tile that I cleared, and didn't give as a hazard, is never flagged, also outside the extent,
   and once the filter is saved and loaded.
8. Clearing changes no answer outside the cleared ground.
9. A tile outside the survey's extent is flagged, unless I cleared it.
10. Giving the extent changes no answer inside it.
11. A filter with an extent gives the same answers once it's saved and loaded.
12. Clearing that changes no answer changes no bytes, whatever else is cleared.

## Other rules
- A tile is any 32-bit number. How the terrain is numbered is up to the caller.
- A filter depends only on which tiles are hazards, which are cleared and which are in the extent.
  How they were listed and the number of cores change none of its bytes.
- With nothing cleared, the same hazards give the same bytes in every release, except where a shard
  defeats four seeds.
- A filter of no hazards flags nothing inside its extent.
- A finished filter can't take more hazards, more cleared ground or another extent. Build a new one.
- Seven bits is a filter's whole cost before clearing. It doesn't bind filters of under a few
  thousand hazards.
- Damage means accidents, and a CRC-32 is enough. A saved filter has no signature.
- A build that's too large for the format, which is over 206 GB, panics.
- Cleared ground is a list of runs, each a first and a last tile, both included. They may come in any
  order, touch, overlap or repeat. A run whose first tile is after its last holds no tiles.
- Hazards on cleared ground are conflicts. The build lists them in ascending order, each once, and
  doesn't fail.
- A filter with cleared ground may get new bytes in a new release. Earlier releases either refuse it
  or give the same answers.
- Clearing adds at most eight bytes for each false alarm that it removes, plus 64. Four million
  hazards and a corridor of ten million tiles take at most 7.5 bits per hazard, however the tiles are
  numbered, unless they're picked for being false alarms. The saved bytes are nearly all of the
  rover's memory.
- On top of every limit on size, each separate run of cleared ground outside the extent that holds a
  safe tile may add eight bytes.
- For a list of a few million hazards, counting repeats, ten million cleared tiles add under a second
  to a build. A billion take under a minute, with no list of them all in memory.
- Ground that's listed a thousand times takes little longer than once, and 0.3 s is fine for the
  corridor. If it's cut differently each time, it takes at most twice as long as exact repeats.
- With that corridor, a rover's queries (routes, scattered tiles and the corridor) take at most one
  and a half times as long as without it, and a single one allocates nothing.
- With a corridor of any width up to 400, asking about hazards in random order takes at most twice as
  long, singly or by list. Wider ground may be slower.
- With cleared ground outside the extent, a rover's queries may take twice as long as on the filter
  of the hazards alone.
- The survey's extent is one run, and any build may be given one. If it holds no tiles, every tile is
  outside it. With none given, every tile is inside. It makes no difference to the conflicts.
- An extent that holds every tile changes no bytes. Earlier releases refuse a filter with any other.
- An extent adds at most 64 bytes and next to no time, unless ground outside it is cleared.
