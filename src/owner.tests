import system

shared type EventLog { events: List<Text> = [] }

EventLog is Log {
  fn is_enabled(self, _level: system.LogLevel) -> Bool { true }
  fn line(self, _line: LogLine) {}
  fn record(edit self, record: system.LogRecord) { @events.push("{record.message}") }
}

with Log = EventLog {}

test "a lapse that falls due while a doubt to all is being logged doesn't wait for the rest" {
  start = Clock.monotonic()
  var station = Station(10, 2)
  _ = station.advance(start)
  for (from, to) in [("A", "M"), ("B", "M"), ("C", "M"), ("Y", "Z")] {
    _ = station.hear(Message { from, to, number: 1, intent: :request(:port) })
  }

  // Each line takes a second to log.
  for time in [0s, 1s, 2s, 2s, 3s] { Clock.monotonic.answer_next(start + time) }
  reply = answer_now(edit station, :doubt_to_all(DoubtToAll { from: "M", number: 1 }))
  expect reply == "cancelled 1\nended 3\n"
  expect Log.events == ["cancelled", "cancelled", "lapsed", "cancelled"]
}
