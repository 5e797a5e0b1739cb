// The operators' two lists.
import server/scenarios { checkpoint, move_clock, wait, write_bytes }
import ../main { agree_on_7, logged_since, send, wait_until, with_station }

with scenarios

test "operators see an overtake only while it's agreed" {
  with_station(() => {
    _ = send("ada", "SIGNAL ADA BEA 7 LLSS")
    expect send("operator", "AGREED") == "page 0\nend\n"
    expect send("operator", "PAIR ADA BEA") == "requested ADA BEA port 7\n"
    _ = send("bea", "SIGNAL BEA ADA 1 LSLS 7")
    expect send("operator", "AGREED") == "page 0\nagreed ADA BEA port 7\nend\n"
    _ = send("ada", "SIGNAL ADA BEA 8 SSSSS")
    expect send("operator", "AGREED") == "page 0\nend\n"
  })
}

test "a long list comes in pages" {
  with_station(() => {
    for n in 0..17 {
      _ = send("ada", "SIGNAL A{n} BEA 1 LLS")
      _ = send("bea", "SIGNAL BEA A{n} {n + 1} LSLS 1")
    }

    lines = List.filled_by(16, n => "agreed A{n} BEA starboard 1\n").join("")
    expect send("operator", "AGREED") == "page 0\n{lines}more 16\n"
    expect send("operator", "AGREED 16") == "page 16\nagreed A16 BEA starboard 1\nend\n"
  })
}

test "operators see what's under way, and for how long" {
  with_station(request_secs: 2, () => {
    start = Clock.monotonic()
    _ = send("ada", "SIGNAL ADA BEA 7 LLS")
    wait_until(start, 1s)
    _ = send("bea", "SIGNAL BEA ADA 1 LSLS 7")
    wait_until(start, 3s)
    _ = send("ada", "SIGNAL CY ADA 4 LLSS")
    since = checkpoint()
    wait_until(start, 4.5s)
    expect send("operator", "ACTIVE #q")
      == "tag q\npage 0\nagreed ADA BEA starboard 7 3\nrequested CY ADA port 4 1\nend\n"
    wait_until(start, 7s)
    expect logged_since(since) == [
      `"level":"info","msg":"lapsed","overtaker":"CY","overtaken":"ADA",`
        + `"before":"requested CY ADA port 4","after":"clear","request":4}`,
    ]
    wait_until(start, 7.5s)
    expect send("operator", "ACTIVE") == "page 0\nagreed ADA BEA starboard 7 6\nend\n"
  })
}

test "an age is rounded down, and neither the clock nor an ignored signal alters it" {
  step = each(1h, -1h)
  with_station(() => {
    start = Clock.monotonic()
    agree_on_7()
    move_clock(step)
    wait_until(start, 5s)
    _ = send("bea", "SIGNAL BEA ADA 1 LSLS 7")
    _ = send("bea", "SIGNAL BEA ADA 2 LSLS 7")
    wait_until(start, 10s)  // The agreement came 100 ms after the request.
    expect send("operator", "ACTIVE") == "page 0\nagreed ADA BEA starboard 7 9\nend\n"
  })
}

test "active overtakes come 12 to a page" {
  with_station(max_pairs: 13, () => {
    expect send("operator", "CLOSE CY DI 1") == "ignored 1 nothing_to_close\nclear CY DI\n"

    // `send` takes 100 ms, which would add up to an age of a second.
    for n in 1..=13 {
      reply = write_bytes("ada", "SIGNAL V{n} ADA 1 LLS", 10ms).bytes().utf8_lossy()
      expect reply == "accepted 1\nrequested V{n} ADA starboard 1\n"
    }

    rows = List.filled_by(12, at => "requested V{at + 1} ADA starboard 1 0\n").join("")
    expect send("operator", "ACTIVE") == "page 0\n{rows}more 12\n"
    expect send("operator", "ACTIVE 12") == "page 12\nrequested V13 ADA starboard 1 0\nend\n"
    expect send("ada", "SIGNAL CY DI 2 LSSL 1") == "ignored 2 station_full\nclear CY DI\n"
  })
}

test "an overtake that ends leaves the list, and its pair keeps its position" {
  with_station(request_secs: 2, () => {
    for name in ["D", "C", "B"] { _ = send("ada", "SIGNAL {name} Z 1 LLSS") }
    _ = send("ada", "SIGNAL D Z 2 LSSL 1")
    _ = send("operator", "CLOSE C Z 1")
    wait(2s)
    expect send("operator", "ACTIVE") == "page 0\nend\n"

    for name in ["A", "B", "C", "D"] { _ = send("ada", "SIGNAL {name} Z 3 LLSS") }
    rows = ["D", "C", "B", "A"].map(name => "requested {name} Z port 3 0\n").join("")
    expect send("operator", "ACTIVE") == "page 0\n{rows}end\n"
  })
}
