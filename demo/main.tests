import system { FakeStdout }

test "the demo redraws just what changed, and repeats the drum" {
  var stdout = FakeStdout.new()
  with Console = edit stdout { main() }
  expect stdout.out.utf8_lossy().lines() == [
    "the sly fox naps",
    `  at 4: "quick" became "sly"`,
    `  at 11: "" became " naps"`,
    "the quick fox",
    `  at 4: "sly" became "quick"`,
    `  at 13: " naps" became ""`,
    "samples: [10, 20, 900, -700, 300, 900, -700, 300]",
  ]
}
