fn Station.doubt_all(edit self, from: CallSign, number: pair.Number) -> DoubtToAllEffect {
  @hear_doubt_to_all(DoubtToAll { from, number })
}

fn DoubtToAllEffect.others(self) -> List<Text> { @cancelled.map(each => each.other) }

test "a doubt to all cancels just its sender's overtakes, in the order of their pairs" {
  var station = Station(10, 120)
  station.agree("Z", "M")
  station.agree("Z", "A")
  _ = station.hear(message("M", "A", 1, :request(:port)))
  _ = station.hear(message("M", "CLEAR", 1, :doubt))
  station.agree("M", "B")
  _ = station.hear(message("Z", "M", 2, :request(:starboard)))

  effect = station.doubt_all("M", 2)
  expect effect.outcome == :cancelled and effect.others() == ["Z", "A", "B"]
  expect station.page(:active, 0, 12).overtakers() == ["Z"]
  expect station.status("Z", "A") is :agreed(_) and station.run_until(120s) == []
}

test "a late doubt to all cancels even in pairs that have heard a later doubt from its sender" {
  var station = Station(10, 120)
  _ = station.hear(message("M", "A", 9, :doubt))
  _ = station.hear(message("M", "A", 10, :request(:port)))
  _ = station.hear(message("B", "M", 20, :doubt))
  _ = station.hear(message("M", "B", 11, :request(:port)))
  expect station.doubt_all("M", 7).others() == ["A", "B"]

  // The later doubt still holds back what it did.
  expect station.hear(message("A", "M", 1, :request(:port))) == :accepted
  expect station.hear(message("M", "A", 9, :doubt)) == :ignored(:old_number)
}

test "a copy of a doubt to all cancels nothing, in an old pair or a new one" {
  var station = Station(10, 120)
  if each(false, true) { station.agree("A", "M") }
  _ = station.doubt_all("M", 8)
  for name in ["A", "B"] {
    expect station.hear(message(name, "M", 2, :request(:port))) == :accepted
  }

  expect station.doubt_all("M", each(7, 8))
    == DoubtToAllEffect { outcome: :ignored(:old_number), cancelled: [] }
  expect station.doubt_all("M", 9).others() == ["A", "B"]
}

test "a doubt to all holds back its sender's earlier signals to anyone, but not a finish" {
  var station = Station(10, 120)
  if each(false, true) { station.agree("A", "M") }
  _ = station.doubt_all("M", 8)
  expect station.hear(message("M", "A", 7, :request(:port))) == :ignored(:old_number)
  expect station.hear(message("A", "M", 2, :request(:port))) == :accepted
  expect station.hear(message("M", "A", 8, each(:agreement(2), :doubt))) == :ignored(:old_number)
  expect station.hear(message("M", "A", 6, :finish(5))) == :ignored(:nothing_to_finish)
  expect station.hear(message("M", "A", 9, :agreement(2))) == :accepted
}

test "a doubt to all that arrives after its sender's later request still cancels" {
  var station = Station(10, 120)
  _ = station.hear(message("M", "A", 9, :request(:port)))
  expect station.doubt_all("M", 8).others() == ["A"]
  expect station.hear(message("M", "A", 9, :request(:port))) == :ignored(:old_number)
}

test "doubts to all from as many other vessels as there may be pairs take no pair's room" {
  var station = Station(5, 120)
  for n in 0..5 {
    expect station.doubt_all("X{n}", 1).outcome == :ignored(:nothing_to_cancel)
  }

  for n in 0..5 { station.agree("A{n}", "B{n}") }
}

test "a flood of doubts to all is remembered only so far, and no withdrawn request gets in" {
  var station = Station(3, 120)
  station.agree("A", "B")
  for n in 0..100 {
    expect station.doubt_all("X{n}", 8).outcome == :ignored(:nothing_to_cancel)
  }

  expect station.hear(message("X6", "A", 7, :request(:port))) == :ignored(:old_number)
  expect station.hear(message("X7", "A", 7, :request(:port))) == :ignored(:station_full)
  expect station.hear(message("A", "X7", 7, :request(:port))) == :ignored(:station_full)
  expect station.hear(message("X0", "A", 9, :request(:port))) == :accepted
  expect station.doubt_all("A", 2).others() == ["B", "X0"]
}

test "the highest limit on pairs leaves room for vessels" {
  var station = Station(Int.max_value(), 120)
  station.agree("A", "B")
  expect station.doubt_all("A", Int.max_value()).others() == ["B"]
}
