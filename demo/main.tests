import system { FakeLog, FakeStdout }

test "only the memo goes ahead of the save that is retried"
    with Console = FakeStdout.new(), Log = FakeLog.new() {
  expect main() == 0
  expect Console.out.utf8_lossy().lines() == [
    `memo: appended "Buy tea."`,
    "draft: saved at attempt 3",
    "report: merged draft in",
    `report: appended "The end."`,
  ]
}
