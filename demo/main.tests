import system { FakeStdout }

test "the rover refuses the garbled filter, and then sees the whole rim" {
  var stdout = FakeStdout.new()
  with Console = edit stdout { run_mission(5) }
  lines = stdout.out.utf8_lossy().lines().map(line => "{line}")
  expect lines.size == 23
  expect lines[1] == "First uplink: the filter is damaged: its checksum is wrong."

  // The map's third row has the top of the rim, and the next has the first long run of it.
  expect lines[5].count("#") == 1
  expect lines[6].contains("###############")
}
