import ribbon { Filter, Run }
import ./asking { flagged, run, three_hazards, version_of }

test "both ends of a run are cleared" {
  expect flagged(Filter.build(three_hazards), run(0, 999))
    == [17, 30, 54, 119, 296, 553, 554, 588, 695, 761, 911, 935, 980]

  built = Filter.build_cleared(three_hazards, [run(30, 553)])
  expect flagged(built.filter, run(0, 999)) == [17, 554, 588, 695, 761, 911, 935, 980]
  expect built.conflicts.is_empty()
  expect built.filter.saved().size <= 228
}

test "how the ground and the hazards are listed changes no bytes" {
  runs = [run(300, 553), run(30, 30), run(31, 400), run(300, 553), run(999, 600)]
  backward = three_hazards.reversed().flat_map(tile => [tile, tile])
  expect Filter.build_cleared(backward, runs).filter.saved()
    == Filter.build_cleared(three_hazards, [run(30, 553)]).filter.saved()
}

test "hazards on cleared ground are flagged, and are the conflicts" {
  built =
    Filter.build_cleared(three_hazards + [17], [run(40_017, 40_017), run(0, 999), run(10, 20)])
  expect flagged(built.filter, run(0, 999)) == [17]
  for hazard in three_hazards {
    expect flagged(built.filter, run(hazard, hazard + 99)).has(hazard)
  }

  expect built.conflicts == [17, 40_017]
}

test "clearing that removes no false alarm changes no bytes" {
  uncleared = Filter.build(three_hazards)
  expect uncleared.saved().size == 124
  runs: List<Run> = each([], [run(31, 53)], [run(553, 30)])
  built = Filter.build_cleared(three_hazards, runs)
  expect built.filter.saved() == uncleared.saved() and built.conflicts.is_empty()
}

test "a conflict alone changes no bytes" {
  built = Filter.build_cleared(three_hazards, [run(0, 29)])
  expect built.filter.saved() == Filter.build(three_hazards).saved() and built.conflicts == [17]
}

test "with no hazards there's nothing to clear" {
  built = Filter.build_cleared([], [run(0, 999)])
  expect built.filter.saved() == Filter.build([]).saved() and built.conflicts.is_empty()
}

test "the last tile can be cleared" {
  end = run(4_294_967_000, 4_294_967_295)
  expect flagged(Filter.build([158]), end) == [4_294_967_032, 4_294_967_200, 4_294_967_295]
  built = Filter.build_cleared([158], [run(4_294_967_200, 4_294_967_295)])
  expect flagged(built.filter, end) == [4_294_967_032]
  expect flagged(built.filter, run(100, 199)).has(158)
}

test "one run among many empty ones is cleared" {
  empty = List.filled(500, run(553, 30))
  uncleared = Filter.build_cleared(three_hazards, empty + empty).filter
  expect uncleared.saved() == Filter.build(three_hazards).saved() and uncleared.saved().size == 124

  filter = Filter.build_cleared(three_hazards, empty + [run(30, 30)] + empty).filter
  expect filter.saved().size == 136
  expect flagged(filter, run(0, 119)) == [17, 54, 119]
}

test "the 37th false alarm turns the list into plain pages" {
  listed = Filter.build_cleared(three_hazards, [run(0, 2653)])
  expect listed.filter.saved().size == 276
  expect flagged(listed.filter, run(0, 2734)) == [17, 2654, 2734]

  paged = Filter.build_cleared(three_hazards, [run(0, 2654)])
  expect paged.filter.saved().size == 278
  expect flagged(paged.filter, run(0, 2734)) == [17, 2734]
  for built in [listed, paged] {
    expect version_of(built.filter) == 2 and built.conflicts == [17]
  }
}

test "the 99th distant false alarm turns the list into scrambled pages" {
  ground = run(4_000_000_000, 4_000_006_970)
  listed = Filter.build_cleared(three_hazards, [run(ground.first, ground.last - 1)]).filter
  expect listed.saved().size == 524 and version_of(listed) == 2
  expect flagged(listed, ground) == [ground.last]

  scrambled = Filter.build_cleared(three_hazards, [ground]).filter
  expect scrambled.saved().size == 527 and version_of(scrambled) == 5
  expect flagged(scrambled, ground) == []
}
