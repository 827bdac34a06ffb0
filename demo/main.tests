import json
import system { FakeLog, FakeStdout }

test "the demo prints its contest" {
  var stdout = FakeStdout.new()
  code = with Console = edit stdout, Log = FakeLog.new() { main() }
  expect code == 0
  expect stdout.out.utf8_lossy().lines() == [
    "12 points x 3 multipliers = 36",
    "A 3-point contact in zone 14 on 20m would add 9",
    "A 0-point contact in zone 5 on 20m would add 12",
    "Busted: zone 25 on 20m",
    "9 points x 2 multipliers = 18",
    "Still needed on 20m: 39 zones",
    "After a restart:",
    "9 points x 2 multipliers = 18",
  ]
}

test "the demo refuses a log with a field that isn't part of the saved form" {
  saved = `[{"id":1,"contact":{"band":"m20","zone":14,"points":3,"Country":230}}]`
  expect restore(saved) fails json.Error { path: "[0].contact.Country", .. }
}
