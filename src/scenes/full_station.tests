// What takes room, and what a station does once it has none.
import server/scenarios
import ../main { agree_on_7, send, with_station }

with scenarios

test "a pair beyond --max-pairs is turned away" {
  with_station(max_pairs: 1, () => {
    _ = send("ada", "SIGNAL ADA BEA 1 LLS")
    expect send("ada", "SIGNAL ADA CYD 2 LLS") == "ignored 2 station_full\nclear ADA CYD\n"
  })
}

test "a finish takes room even if it ends nothing" {
  with_station(max_pairs: 1, () => {
    expect send("ada", "SIGNAL ADA BEA 2 LSSL 1") == "ignored 2 nothing_to_finish\nclear ADA BEA\n"
    expect send("ada", "SIGNAL ADA CY 3 LLS") == "ignored 3 station_full\nclear ADA CY\n"
  })
}

test "an ignored close isn't remembered, and takes no room" {
  with_station(max_pairs: 1, () => {
    expect send("operator", "CLOSE CY DI 1") == "ignored 1 nothing_to_close\nclear CY DI\n"
    expect send("operator", "CLOSE ADA BEA 7") == "ignored 7 nothing_to_close\nclear ADA BEA\n"
    agree_on_7()
    expect send("operator", "CLOSE CY DI 1") == "ignored 1 nothing_to_close\nclear CY DI\n"
  })
}
