// Requests that lapse.
import server/scenarios { checkpoint, move_clock, wait }
import ../main {
  agree_on_7, events_since, logged_since, send, values_since, wait_until, with_station,
}

with scenarios

test "a request lapses, and a copy neither restarts its time nor brings it back" {
  with_station(request_secs: 2, () => {
    (since, start) = (checkpoint(), Clock.monotonic())
    expect send("ada", "SIGNAL ADA BEA 7 LLS") == "accepted 7\nrequested ADA BEA starboard 7\n"
    wait_until(start, 1.5s)
    expect send("ada", "SIGNAL ADA BEA 7 LLS")
      == "ignored 7 old_number\nrequested ADA BEA starboard 7\nabove 7\n"
    wait_until(start, 2.1s)
    expect send("bea", "SIGNAL BEA ADA 1 LSLS 7") == "ignored 1 no_pending_request\nclear BEA ADA\n"
    expect send("ada", "SIGNAL ADA BEA 7 LLS") == "ignored 7 old_number\nclear ADA BEA\nabove 7\n"
    expect events_since(since) == ["accepted", "ignored", "lapsed", "ignored", "ignored"]
  })
}

test "a request has 120 seconds by default, and its lapse is logged though nothing is sent" {
  with_station(() => {
    wait(each(0s, 70s, 119.95s))
    start = Clock.monotonic()
    _ = send("ada", "SIGNAL ADA BEA 7 LLSS")
    since = checkpoint()
    wait_until(start, 119.9s)
    expect logged_since(since) == []
    wait_until(start, 120.1s)
    expect logged_since(since) == [
      `"level":"info","msg":"lapsed","overtaker":"ADA","overtaken":"BEA",`
        + `"before":"requested ADA BEA port 7","after":"clear","request":7}`,
    ]
  })
}

test "a new request has its own time, and an ignored signal or close doesn't add to it" {
  with_station(request_secs: 2, () => {
    start = Clock.monotonic()
    _ = send("ada", "SIGNAL ADA BEA 7 LLS")
    wait_until(start, 1s)
    _ = send("bea", "SIGNAL BEA ADA 1 LLSS")
    wait_until(start, 2.4s)
    _ = send("ada", "SIGNAL ADA BEA 8 LSLS 2")
    _ = send("ada", "SIGNAL ADA BEA 9 LSSL 7")
    _ = send("operator", "CLOSE ADA BEA 7")
    wait_until(start, 2.9s)
    expect send("ada", "PAIR ADA BEA") == "requested BEA ADA port 1\n"
    wait_until(start, 3.1s)
    expect send("ada", "PAIR ADA BEA") == "clear ADA BEA\n"
  })
}

test "a request that was agreed, finished, cancelled or closed never lapses" {
  (client, datagram, status) = each(
    ("bea", "SIGNAL BEA ADA 1 LSLS 7", "agreed ADA BEA starboard 7\n"),
    ("ada", "SIGNAL ADA BEA 8 LSSL 7", "clear ADA BEA\n"),
    ("bea", "SIGNAL BEA ADA 1 SSSSS", "clear ADA BEA\n"),
    ("operator", "CLOSE ADA BEA 7", "clear ADA BEA\n"),
  )
  with_station(request_secs: 86_400, () => {
    _ = send("ada", "SIGNAL ADA BEA 7 LLS")
    _ = send(client, datagram)
    since = checkpoint()
    wait(72h)
    expect send("ada", "PAIR ADA BEA") == status and logged_since(since) == []
  })
}

test "setting the clock neither brings a lapse forward nor puts it off" {
  step = each(1h, -1h)
  with_station(request_secs: 10, () => {
    _ = send("ada", "SIGNAL ADA BEA 7 LLS")
    since = checkpoint()
    move_clock(step)
    wait(9s)
    expect send("ada", "PAIR ADA BEA") == "requested ADA BEA starboard 7\n"
    wait(1s)
    expect events_since(since) == ["lapsed"]
  })
}

test "an agreement that races the lapse either binds or comes after the lapse's line" {
  time = each(1.999s, 2s, 2.001s)
  with_station(request_secs: 2, () => {
    (since, start) = (checkpoint(), Clock.monotonic())
    _ = send("ada", "SIGNAL ADA BEA 7 LLS")
    wait_until(start, time)
    reply = simulate(only: [], () => send("bea", "SIGNAL BEA ADA 1 LSLS 7"))
    wait(5s)
    if time < 2s and reply.starts_with("accepted") {
      expect events_since(since) == ["accepted", "accepted"]
    } else {
      expect reply == "ignored 1 no_pending_request\nclear BEA ADA\n"
      expect events_since(since) == ["accepted", "lapsed", "ignored"]
    }
  })
}

test "an agreement doesn't come back when the request that replaced it lapses" {
  with_station(request_secs: 1, () => {
    agree_on_7()
    expect send("bea", "SIGNAL BEA ADA 2 LLSS") == "accepted 2\nrequested BEA ADA port 2\n"
    since = checkpoint()
    wait(2s)
    expect send("operator", "ACTIVE") == "page 0\nend\n"
    expect events_since(since) == ["lapsed"]
    expect values_since(since, "before") == ["requested BEA ADA port 2"]
    expect send("bea", "SIGNAL BEA ADA 3 LSLS 7") == "ignored 3 no_pending_request\nclear BEA ADA\n"
    expect send("ada", "SIGNAL ADA BEA 8 LSSL 7") == "ignored 8 nothing_to_finish\nclear ADA BEA\n"
  })
}
