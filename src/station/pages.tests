test "a change between two pages doesn't hide or repeat another overtake" {
  var station = Station(10, 120)
  for name in ["D", "C", "B"] { station.agree(name, "Z") }
  first = station.page(:agreed, 0, 2)
  expect first.overtakers() == ["D", "C"] and first.next == 2

  _ = station.hear(message("D", "Z", 2, :doubt))
  station.agree("A", "Z")
  second = station.page(:agreed, 2, 2)
  expect second.overtakers() == ["B", "A"] and second.next is none
  expect station.page(:agreed, 99, 2) == Page { rows: [], next: none }
}

test "a pair keeps its position in the list, whatever it signals between two pages" {
  names: List<CallSign> = ["E", "D", "C", "B"]
  var station = Station(10, 120)
  for name in names { station.agree(name, "Z") }
  first = station.page(:agreed, 0, 2)

  changed = each(names)
  _ = station.hear(message(changed, "Z", 2, each(:request(:starboard), :agreement(1), :doubt)))
  _ = station.hear(message(changed, "Z", 3, :request(:port)))
  _ = station.hear(message("Z", changed, 2, :agreement(3)))

  second = station.page(:agreed, first.next else panic("there's a second page"), 2)
  expect first.overtakers() + second.overtakers() == names
}

test "a page has just the agreed overtakes of its own run of pairs" {
  var station = Station(10, 120)
  for name in ["E", "D", "C", "B", "A"] { station.agree(name, "Z") }
  _ = station.hear(message("D", "Z", 2, :doubt))
  _ = station.hear(message("B", "Z", 2, :request(:port)))

  (start, page_size, overtakers, next): (Size, Size, Str, Size?) = each(
    (0, 1, "E", 2),
    (0, 2, "E C", 4),
    (0, 3, "E C A", none),
    (1, 1, "C", 4),
    (2, 2, "C A", none),
    (3, 1, "A", none),
    (5, 1, "", none),
  )
  page = station.page(:agreed, start, page_size)
  expect page.overtakers().join(" ") == overtakers and page.next == next
}

test "an overtake that's agreed between two pages of active ones is listed once" {
  names: List<CallSign> = ["E", "D", "C", "B"]
  var station = Station(10, 120)
  for name in names { _ = station.hear(message(name, "Z", 1, :request(:port))) }
  first = station.page(:active, 0, 2)

  expect station.hear(message("Z", each(names), 1, :agreement(1))) == :accepted
  second = station.page(:active, first.next else panic("there's a second page"), 2)
  expect first.overtakers() + second.overtakers() == names
}
