import system { FakeStdout }

// The size, the seed and the order were worked out in Python, from the description in README.md.
test "the demo's draw is the one that an observer gets without this package" {
  published = ballot.draw(mayor())
  expect published.encoding.size == 481
  expect published.seed.hex(32) == "36d4908fdc2bb66b06ce67bc7b21cd05"
  expect published.order == ["Dana Weiss", "Ben Ito", "Ada Okafor", "José Núñez"]
}

test "the office's own rule isn't a plan, so the package makes no ballots from it" {
  expect ballot.draw_ballots(mayor()) fails :no_plan
}

test "one observer agrees, and the other finds the mistyped name" {
  var stdout = FakeStdout.new()
  code = with Console = edit stdout { main() }
  expect code == 0
  printed = stdout.out.utf8_lossy()
  expect printed.contains("The first observer gets the same order: true\n")
  expect printed.contains(`candidates[2]: we have "Jose Nunez", and they have "José Núñez"`)
}
