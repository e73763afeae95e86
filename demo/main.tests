import system { FakeLog, FakeStdout }

test "the demo shows three changes and a refusal" {
  var stdout = FakeStdout.new()
  code = with Console = edit stdout, Log = FakeLog.new() { main() }
  printed = stdout.out.utf8_lossy()
  expect code == 0
  expect printed.contains("becomes\ndraw([\n  ^sun,\n  \{\n    x: 1\n  },\n  `a, b`,\n])\n")
  expect printed.contains("becomes\nsingle = (^1,)\n")
  expect printed.contains("is refused: the line comment at byte 16 would swallow the code after it")
  expect printed.contains("becomes\n(\n  list\n  ^a\n  '(b c)\n)\n")
}
