import system { FakeStdout }

fn printed_lines() -> List<Text> {
  var stdout = FakeStdout.new()
  with Console = edit stdout { run_mission(5) }
  stdout.out.utf8_lossy().lines().map(line => "{line}")
}

test "the rover refuses the garbled filter, and then sees the whole rim" {
  lines = printed_lines()
  expect lines.size == 25
  expect lines[2] == "First uplink: the filter is damaged: its checksum is wrong."

  // The map's third row has the top of the rim, and the next has the first long run of it.
  expect lines[7].count("#") == 1
  expect lines[8].contains("###############")
}

test "the corridor crosses the map with no false alarms, and its conflicts are shown" {
  lines = printed_lines()
  corridor = lines[13..17].join("")
  expect corridor.count("=") + corridor.count("!") == 4 * 72
  expect lines[1].starts_with("The cleared corridor's conflicts are [")
  expect corridor.count("!") == lines[1].count(",") + 1
}
