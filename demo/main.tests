import system { FakeStdout }

test "the demo finds the repeat and the conflict" {
  var stdout = FakeStdout.new()
  code = with Console = edit stdout { main() }
  expect code == 0
  expect stdout.out.utf8_lossy().lines() == [
    `1 is new: {"colors":["gray","red"],"currency":"USD","total":19.9}`,
    "2 repeats 1",
    `3 is new: {"colors":["gray","red"],"currency":"USD","total":199}`,
    `4 is new: {"sizes":{"L":1,"M":2}}`,
    `5 is refused: the keys "M" and "medium" at "/sizes" mean the same, but hold different values`,
    "6 is refused: must be JSON, but has a syntax error at byte 27",
    `7 is new: {"total":5}`,
    "8 repeats 7",
    "9 repeats 7",
    `10 is new: {"colors":["gray"],"lines":[{"qty":2,"sku":"A"}]}`,
    "11 repeats 10",
  ]
}
