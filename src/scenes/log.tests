// What each signal, close and mistake logs. Lapses and doubts to all have their own files.
import server/scenarios { checkpoint }
import ../commands
import ../main { agree_on_7, logged_for, logged_since, send, with_station }

with scenarios

// The line that a signal should log, worked out from just the datagram, the reply to it and the
// pair's status line from before it.
fn expected_line(datagram: Str, status_before: Str, reply: Str) -> Text {
  [_, from, to, number, pattern, ..] = datagram.words().list() else panic("it's a signal")
  (signal, request): (Str, Text) = match pattern {
    "LLS" => (`"signal":"request","side":"starboard"`, "")
    "LLSS" => (`"signal":"request","side":"port"`, "")
    "LSLS" => (`"signal":"agreement"`, ",\"request\":{datagram.words().list()[5]}")
    "LSSL" => (`"signal":"finish"`, ",\"request\":{datagram.words().list()[5]}")
    else => (`"signal":"doubt"`, "")
  }

  [outcome, status_after, ..] = reply.lines() else panic("a signal's reply has a status")
  has_above_line = outcome.ends_with("old_number") and pattern != "LSSL"
  expect reply.lines().size == if has_above_line { 3 } else { 2 }

  (event, reason): (Str, Text) = match outcome.words().list() {
    [event, _] => (event, "")
    [event, _, reason] => (event, ",\"reason\":\"{reason}\"")
    else => panic("there's no such outcome as {outcome}")
  }

  level = if reason.contains("station_full") { "warn" } else { "info" }
  "\"level\":\"{level}\",\"msg\":\"{event}\",\"from\":\"{from}\",\"to\":\"{to}\",{signal}{reason},"
    + "\"before\":\"{as_logged(status_before)}\",\"after\":\"{as_logged(status_after)}\","
    + "\"number\":{number}{request}}"
}

fn as_logged(status: Str) -> Text {
  if status.starts_with("clear") { "clear" } else { status.trim() }
}

test "each accepted, ignored, cancelled and rejected signal is logged as a line of JSON" {
  with_station(max_pairs: 1, () => {
    expect logged_for("SIGNAL A B 7 LLSS")
      == `"level":"info","msg":"accepted","from":"A","to":"B","signal":"request","side":"port",`
        + `"before":"clear","after":"requested A B port 7","number":7}`
    expect logged_for("SIGNAL B A 1 LSLS 6")
      == `"level":"info","msg":"ignored","from":"B","to":"A","signal":"agreement",`
        + `"reason":"other_request","before":"requested A B port 7",`
        + `"after":"requested A B port 7","number":1,"request":6}`
    expect logged_for("SIGNAL B A 2 SSSSS")
      == `"level":"info","msg":"cancelled","from":"B","to":"A","signal":"doubt",`
        + `"before":"requested A B port 7","after":"clear","number":2}`
    expect logged_for("SIGNAL A C 8 SSSSS")
      == `"level":"warn","msg":"ignored","from":"A","to":"C","signal":"doubt",`
        + `"reason":"station_full","before":"clear","after":"clear","number":8}`
    expect logged_for("SIGNAL A B 9 \"L\n")
      == `"level":"warn","msg":"rejected","reason":"not_blasts","datagram":"SIGNAL A B 9 \"L\n"}`
    expect logged_for("SIGNAL A B 9 LLS #")
      == `"level":"warn","msg":"rejected","reason":"bad_tag","datagram":"SIGNAL A B 9 LLS #"}`
  })
}

test "a request's line gives the side that was asked for" {
  with_station(() => {
    expect logged_for("SIGNAL ADA BEA 7 LLS")
      == `"level":"info","msg":"accepted","from":"ADA","to":"BEA","signal":"request",`
        + `"side":"starboard","before":"clear","after":"requested ADA BEA starboard 7","number":7}`
    expect logged_for("SIGNAL ADA BEA 8 LLSS")
      == `"level":"info","msg":"accepted","from":"ADA","to":"BEA","signal":"request",`
        + `"side":"port","before":"requested ADA BEA starboard 7",`
        + `"after":"requested ADA BEA port 8","number":8}`
  })
}

test "each close logs one line" {
  with_station(() => {
    agree_on_7()
    expect logged_for("CLOSE BEA ADA 6", "operator")
      == `"level":"info","msg":"ignored","overtaker":"BEA","overtaken":"ADA",`
        + `"reason":"nothing_to_close","before":"agreed ADA BEA starboard 7",`
        + `"after":"agreed ADA BEA starboard 7","request":6}`
    expect logged_for("CLOSE ADA BEA 7 #c", "operator")
      == `"level":"info","msg":"closed","overtaker":"ADA","overtaken":"BEA",`
        + `"before":"agreed ADA BEA starboard 7","after":"clear","request":7}`
    expect logged_for("CLOSE ADA BEA", "operator")
      == `"level":"warn","msg":"rejected","reason":"bad_arguments","datagram":"CLOSE ADA BEA"}`
  })
}

test "a copy of a signal logs a line of its own" {
  with_station(() => {
    _ = logged_for("SIGNAL ADA BEA 7 LLS")
    expect logged_for("SIGNAL ADA BEA 7 LLS")
      == `"level":"info","msg":"ignored","from":"ADA","to":"BEA","signal":"request",`
        + `"side":"starboard","reason":"old_number","before":"requested ADA BEA starboard 7",`
        + `"after":"requested ADA BEA starboard 7","number":7}`
  })
}

test "every signal, in every state of its pair, logs what was signalled and what came of it" {
  request = "SIGNAL ADA BEA 7 {each("LLS", "LLSS")}"
  earlier = [request, "SIGNAL BEA ADA 1 LSLS 7", "SIGNAL BEA ADA 2 SSSSS"]
  earlier_count = each(0..=3)
  route = each("ADA BEA", "BEA ADA", "CYD ADA")
  pattern = each("LLS", "LLSS", "LSLS 7", "LSLS 6", "SSSSS", "SSSSSS 7", "LSSL 7", "LSSL 6")
  lowest_number = if pattern.starts_with("LSSL") { 8 } else { 1 }
  signal = "SIGNAL {route} {each(lowest_number, Int.max_value())} {pattern}"

  with_station(max_pairs: 1, () => {
    for datagram in earlier[..earlier_count] { _ = send("bea", datagram) }

    // The second is a copy.
    for _ in 0..2 {
      since = checkpoint()
      before = send("ada", "PAIR {route}")
      reply = send("ada", signal)
      expect logged_since(since) == [expected_line(signal, before, reply)]
    }
  })
}

test "a tag makes no difference to a signal's line" {
  with_station(() => {
    expect logged_for("SIGNAL A B 7 SSSSS #x")
      == `"level":"info","msg":"ignored","from":"A","to":"B","signal":"doubt",`
        + `"reason":"nothing_to_cancel","before":"clear","after":"clear","number":7}`
  })
}

test "every mistake logs its reason and its datagram" {
  mistake = each(commands.Mistake.all)
  datagram = match mistake {
    :bad_arguments => "PAIR ADA #x"
    :bad_call_sign => "PAIR ada BEA"
    :same_vessel => "SIGNAL ADA ADA 1 LLS"
    :bad_number => "SIGNAL ADA BEA 0 LLS"
    :not_blasts => "SIGNAL ADA BEA 1 LLX"
    :unknown_pattern => "SIGNAL ADA BEA 1 LLL"
    :wrong_address => "AGREED"
    :bad_tag => "AGREED #a-b"
  }

  with_station(() => {
    expect logged_for(datagram)
      == `"level":"warn","msg":"rejected",`
        + "\"reason\":\"{mistake.name}\",\"datagram\":\"{datagram}\"}"
  })
}
