test "a request lapses at the very moment that its time is up, and so do others from that moment" {
  var station = Station(10, 2)
  for name in ["B", "A"] { _ = station.hear(message(name, "Z", 1, :request(:port))) }
  expect station.run_until(2s - 1us) == [] and station.time_to_next_lapse() == 1us
  expect station.run_until(2s).map(overtake => overtake.overtaker) == ["B", "A"]
  expect station.status("A", "Z") == :clear and station.time_to_next_lapse() == 2s
}

test "a pair never has more than one request waiting to lapse" {
  var station = Station(1, 86_400)
  for number in 1..=1000 {
    _ = station.run_until(number * 1ms)
    _ = station.hear(message("ADA", "BEA", number, :request(:port)))
    expect station.pending.size == 1
  }
}
