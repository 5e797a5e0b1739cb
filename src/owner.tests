import system

shared type EventLog { events: List<Text> = [] }

EventLog is Log {
  fn is_enabled(self, _level: system.LogLevel) -> Bool { true }
  fn line(self, _line: LogLine) {}
  fn record(edit self, record: system.LogRecord) { @events.push("{record.message}") }
}

with Log = EventLog {}

test "a lapse that falls due while a doubt to all is being logged doesn't wait for the rest" {
  start = Clock.monotonic()
  var station = Station(10, 2)
  _ = station.advance(start)
  for (from, to) in [("A", "M"), ("B", "M"), ("C", "M"), ("Y", "Z")] {
    _ = station.hear(Message { from, to, number: 1, intent: :request(:port) })
  }

  // Each line takes a second to log.
  for time in [0s, 1s, 2s, 2s, 3s] { Clock.monotonic.answer_next(start + time) }
  reply = answer_now(edit station, :doubt_to_all(DoubtToAll { from: "M", number: 1 }))
  expect reply == "cancelled 1\nended 3\n"
  expect Log.events == ["cancelled", "cancelled", "lapsed", "cancelled"]
}

// With so few vessels and numbers, generated signals are often old.
type Small = Int where 1 <= it <= 5
type Kind = request | agreement(Small) | doubt | doubt_to_all | finish(Small)

table Route  | from: Str | to: Str {
  ada_to_bea | "ADA"     | "BEA"
  bea_to_ada | "BEA"     | "ADA"
  ada_to_cyd | "ADA"     | "CYD"
}

fn reply_to(edit station: Station, route: Route, kind: Kind, number: pair.Number) -> Text {
  (from, to) = (route.from, route.to)
  answer(edit station, match kind {
    :request => :signal(Message { from, to, number, intent: :request(:port) })
    :agreement(request) => :signal(Message { from, to, number, intent: :agreement(request) })
    :doubt => :signal(Message { from, to, number, intent: :doubt })
    :doubt_to_all => :doubt_to_all(DoubtToAll { from, number })
    :finish(request) => :signal(Message { from, to, number, intent: :finish(request) })
  })
}

fn would_be_old(take station: Station, route: Route, kind: Kind, number: pair.Number) -> Bool {
  reply_to(edit station, route, kind, number).contains("old_number")
}

test "an old signal is told the highest number that would be old, unless it's a finish" (
  signals: List<(Route, Kind, Small)>,
) {
  var station = Station(each(1, 10), 120)
  for (route, kind, number) in signals {
    reply = reply_to(edit station, route, kind, number)
    rest = reply.lines()[2..].join("\n")
    if reply.contains("old_number") and kind is not :finish(_) {
      numbers = List.filled_by(6, at => at + 1)
      highest_old = numbers.last_where(other => would_be_old(station, route, kind, other))
      expect rest == "above {highest_old else 0}"
    } else {
      expect rest == ""
    }
  }
}
