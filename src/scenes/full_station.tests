// What takes room, and what a station does once it has none.
import server/scenarios
import ../main { agree_on_7, send, with_station }

with scenarios

test "a pair beyond --max-pairs is turned away" {
  with_station(max_pairs: 1, () => {
    _ = send("ada", "SIGNAL ADA BEA 1 LLS")
    expect send("ada", "SIGNAL ADA CYD 2 LLS") == "ignored 2 station_full\nclear ADA CYD\n"
  })
}

test "a finish takes room even if it ends nothing" {
  with_station(max_pairs: 1, () => {
    expect send("ada", "SIGNAL ADA BEA 2 LSSL 1") == "ignored 2 nothing_to_finish\nclear ADA BEA\n"
    expect send("ada", "SIGNAL ADA CY 3 LLS") == "ignored 3 station_full\nclear ADA CY\n"
  })
}

test "an ignored close isn't remembered, and takes no room" {
  with_station(max_pairs: 1, () => {
    expect send("operator", "CLOSE CY DI 1") == "ignored 1 nothing_to_close\nclear CY DI\n"
    expect send("operator", "CLOSE ADA BEA 7") == "ignored 7 nothing_to_close\nclear ADA BEA\n"
    agree_on_7()
    expect send("operator", "CLOSE CY DI 1") == "ignored 1 nothing_to_close\nclear CY DI\n"
  })
}

test "an old signal takes room, and one that finds none isn't told that it's old" {
  with_station(max_pairs: 1, () => {
    _ = send("ada", "SIGNAL ADA * 5 SSSSS")
    expect send("ada", "SIGNAL ADA CY 4 LLS") == "ignored 4 old_number\nclear ADA CY\nabove 5\n"
    expect send("ada", "SIGNAL ADA BEA 3 LLS") == "ignored 3 station_full\nclear ADA BEA\n"
    expect send("ada", "SIGNAL ADA CY 6 LLS") == "accepted 6\nrequested ADA CY starboard 6\n"
  })
}

test "a vessel that there's no room for isn't remembered, and gets into no pair" {
  with_station(max_pairs: 1, () => {
    for name in ["A", "B", "C", "D", "D"] {
      expect send("ada", "SIGNAL {name} * 5 SSSSS") == "ignored 5 nothing_to_cancel\nended 0\n"
    }

    expect send("ada", "SIGNAL A * 5 SSSSS") == "ignored 5 old_number\nended 0\nabove 5\n"
    expect send("ada", "SIGNAL A D 6 LLS") == "ignored 6 station_full\nclear A D\n"
    expect send("ada", "SIGNAL A B 6 LLS") == "accepted 6\nrequested A B starboard 6\n"
  })
}

test "a pair of two new vessels gets in if there's room for one, and both are remembered" {
  with_station(max_pairs: 1, () => {
    for name in ["A", "B"] { _ = send("ada", "SIGNAL {name} * 5 SSSSS") }
    agree_on_7()
    expect send("bea", "SIGNAL BEA * 5 SSSSS") == "cancelled 5\nended 1\n"
    expect send("bea", "SIGNAL BEA * 5 SSSSS") == "ignored 5 old_number\nended 0\nabove 5\n"
  })
}
