// What a doubt to all cancels, counts and logs.
import server/scenarios { checkpoint }
import ../main {
  agree_on_7, events_since, logged_for, logged_since, send, values_since, wait_until, with_station,
}

with scenarios

test "a doubt to all cancels its sender's overtakes, and logs each" {
  with_station(() => {
    agree_on_7()
    expect send("ada", "SIGNAL CY ADA 4 LLSS") == "accepted 4\nrequested CY ADA port 4\n"
    expect send("bea", "SIGNAL CY BEA 5 LLS") == "accepted 5\nrequested CY BEA starboard 5\n"

    since = checkpoint()
    expect send("ada", "SIGNAL ADA * 8 SSSSS") == "cancelled 8\nended 2\n"
    expect send("ada", "PAIR ADA BEA") == "clear ADA BEA\n"
    expect send("ada", "PAIR CY ADA") == "clear CY ADA\n"
    expect send("ada", "PAIR CY BEA") == "requested CY BEA starboard 5\n"
    expect logged_since(since) == [
      `"level":"info","msg":"cancelled","from":"ADA","to":"BEA","signal":"doubt_to_all",`
        + `"before":"agreed ADA BEA starboard 7","after":"clear","number":8}`,
      `"level":"info","msg":"cancelled","from":"ADA","to":"CY","signal":"doubt_to_all",`
        + `"before":"requested CY ADA port 4","after":"clear","number":8}`,
    ]
  })
}

test "a doubt to all that cancels nothing logs one line, even at a full station" {
  with_station(max_pairs: each(1, 1000), () => {
    agree_on_7()
    since = checkpoint()
    expect send("ada", "SIGNAL CY * 3 SSSSSSS 7 #d")
      == "tag d\nignored 3 nothing_to_cancel\nended 0\n"
    expect logged_since(since) == [
      `"level":"info","msg":"ignored","from":"CY","to":"*","signal":"doubt_to_all",`
        + `"reason":"nothing_to_cancel","number":3}`,
    ]
    expect send("operator", "AGREED") == "page 0\nagreed ADA BEA starboard 7\nend\n"
  })
}

test "vessels can agree again after a doubt to all, and only a new one cancels that" {
  with_station(() => {
    agree_on_7()
    expect send("bea", "SIGNAL BEA * 2 SSSSS") == "cancelled 2\nended 1\n"
    expect send("ada", "SIGNAL ADA BEA 8 LLSS") == "accepted 8\nrequested ADA BEA port 8\n"
    expect send("bea", "SIGNAL BEA ADA 3 LSLS 8") == "accepted 3\nagreed ADA BEA port 8\n"
    if each(false, true) {
      expect send("bea", "SIGNAL BEA * 2 SSSSS #b")
        == "tag b\nignored 2 old_number\nended 0\nabove 2\n"
      expect logged_for("SIGNAL BEA * 2 SSSSS")
        == `"level":"info","msg":"ignored","from":"BEA","to":"*","signal":"doubt_to_all",`
          + `"reason":"old_number","number":2}`
    }

    expect send("bea", "SIGNAL BEA * 4 SSSSS") == "cancelled 4\nended 1\n"
  })
}

test "a doubt to all cancels even where its sender has sent a higher-numbered doubt" {
  with_station(() => {
    _ = send("ada", "SIGNAL ADA BEA 10 SSSSS")
    _ = send("ada", "SIGNAL ADA BEA 11 LLS")
    _ = send("bea", "SIGNAL BEA ADA 1 LSLS 11")
    _ = send("bea", "SIGNAL CY ADA 1 LLS")
    expect send("ada", "SIGNAL ADA * 1 SSSSS") == "cancelled 1\nended 2\n"
    expect send("operator", "ACTIVE") == "page 0\nend\n"

    expect send("ada", "SIGNAL ADA BEA 12 LLS") == "accepted 12\nrequested ADA BEA starboard 12\n"
    expect send("bea", "SIGNAL BEA ADA 2 LSLS 12") == "accepted 2\nagreed ADA BEA starboard 12\n"
    expect send("ada", "SIGNAL ADA * 1 SSSSS") == "ignored 1 old_number\nended 0\nabove 1\n"
    expect send("ada", "PAIR ADA BEA") == "agreed ADA BEA starboard 12\n"
  })
}

test "a full station carries out a doubt to all, and logs it in the order of the list" {
  with_station(max_pairs: 20, () => {
    for n in 1..=20 {
      expect send("bea", "SIGNAL V{n} ADA 1 LLS") == "accepted 1\nrequested V{n} ADA starboard 1\n"
    }

    since = checkpoint()
    expect send("ada", "SIGNAL ADA * 1 SSSSS") == "cancelled 1\nended 20\n"
    expect values_since(since, "to") == List.filled_by(20, at => "V{at + 1}")
    expect send("operator", "ACTIVE") == "page 0\nend\n"
  })
}

test "a doubt to all logs in the order of the list, whichever overtake began first" {
  with_station(() => {
    for n in 1..=5 { _ = send("ada", "SIGNAL X V{n} 1 SSSSS") }
    for n in [5, 3, 4] { _ = send("bea", "SIGNAL V{n} X 1 LLS") }

    since = checkpoint()
    expect send("ada", "SIGNAL X * 2 SSSSS") == "cancelled 2\nended 3\n"
    expect values_since(since, "to") == ["V3", "V4", "V5"]
  })
}

test "a doubt to all doesn't count a request that lapsed, and one that it cancels never lapses" {
  with_station(request_secs: 2, () => {
    (since, start) = (checkpoint(), Clock.monotonic())
    expect send("bea", "SIGNAL BEA ADA 1 LLS") == "accepted 1\nrequested BEA ADA starboard 1\n"
    wait_until(start, 1.5s)
    expect send("bea", "SIGNAL CY ADA 1 LLS") == "accepted 1\nrequested CY ADA starboard 1\n"
    wait_until(start, 2.5s)
    expect send("ada", "SIGNAL ADA * 1 SSSSS") == "cancelled 1\nended 1\n"
    wait_until(start, 6s)
    expect events_since(since) == ["accepted", "accepted", "lapsed", "cancelled"]
    expect values_since(since, "before")[2..]
      == ["requested BEA ADA starboard 1", "requested CY ADA starboard 1"]
  })
}
