# Notes

## Rules that must always hold
1. A tile that I gave as a hazard is never reported safe, even if I listed it twice, and whatever I
   cleared.
2. The build never gives up and never drops a hazard. If it can't solve the equations, it tries
   again with a different seed or more room.
3. A saved filter gives the same answers when it's loaded, also in a later release, whatever its
   cleared ground and its extent.
4. A damaged filter is refused, and no file can crash the rover, in loading it or in a query.
5. Before any clearing, the filter takes roughly seven bits per hazard, even if the hazards were
   chosen against the hashing, and flags one or two safe tiles in a hundred inside the extent.
6. Building for a few million hazards, and answering millions of queries, takes seconds at most.
7. A tile that I cleared, and didn't give as a hazard, is never flagged, also outside the extent.
   Clearing changes no other answer.
8. A tile outside the survey's extent is flagged, unless I cleared it. Giving the extent changes no
   answer inside it.
9. Clearing that changes no answer changes no bytes, whatever else is cleared.

## Other rules
- A finished filter can't take more hazards, more cleared ground or another extent. Build a new one.
- With nothing cleared, the same hazards give the same bytes in every release, except where a shard
  defeats four seeds. A filter with cleared ground may get new bytes in a new release, and earlier
  releases then either refuse it or give the same answers.

### Limits on size
- Seven bits is a filter's whole cost before clearing. It doesn't bind filters of under a few
  thousand hazards.
- Clearing adds at most eight bytes for each false alarm that it removes, plus 64. Four million
  hazards and a corridor of ten million tiles take at most 7.5 bits per hazard, however the tiles are
  numbered, unless they're picked for being false alarms.
- An extent adds at most 64 bytes. On top of every limit on size, each separate run of cleared ground
  outside the extent that holds a safe tile may add eight bytes.

### Limits on time
- For a list of a few million hazards, counting repeats, ten million cleared tiles add under a second
  to a build. A billion take under a minute, with no list of them all in memory.
- Ground that's listed a thousand times takes little longer than once, and 0.3 s is fine for the
  corridor. If it's cut differently each time, it takes at most twice as long as exact repeats.
- With that corridor, a rover's queries (routes, scattered tiles and the corridor) take at most one
  and a half times as long as without it.
- With a corridor of any width up to 400, asking about hazards in random order takes at most twice as
  long, singly or by list. Wider ground may be slower, and so may asking only about false alarms that
  were removed.
- An extent adds next to no time, unless ground outside it is cleared. A rover's queries may then
  take twice as long as on the filter of the hazards alone.
