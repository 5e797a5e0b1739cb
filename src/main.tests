// These tests run the real main on a simulated network and clock.
import server/scenarios { checkpoint, move_clock, send_sigterm, udp_connect_to, wait, write_bytes }

with scenarios

const vessels: List<Text> = ["ada", "bea"]

const addresses = "--listen 127.0.0.1:8090 --operators 127.0.0.1:8091"

pub fn with_station(max_pairs: Int = 1000, request_secs: Int? = none, scenario: fn()) {
  var flags = "{addresses} --max-pairs {max_pairs}"
  if request_secs is some(seconds) { flags.add(" --request-secs {seconds}") }
  settings: List<Text> = flags.words().map(word => "{word}")
  scenarios.run(main, settings: settings, () => {
    for vessel in vessels { udp_connect_to(vessel, 8090) }
    udp_connect_to("operator", 8091)
    scenario()
  })
}

// Sends one datagram, and returns the reply, or "" if there's none within a second.
pub fn send(client: Str, datagram: [u8]) -> Text {
  write_bytes(client, datagram, 1s).bytes().utf8_lossy()
}

pub fn agree_on_7() {
  expect send("ada", "SIGNAL ADA BEA 7 LLS") == "accepted 7\nrequested ADA BEA starboard 7\n"
  expect send("bea", "SIGNAL BEA ADA 1 LSLS 7") == "accepted 1\nagreed ADA BEA starboard 7\n"
}

// Waits until that long after `start`.
pub fn wait_until(start: MonotonicTime, time: Duration) { wait(start + time - Clock.monotonic()) }

// Returns each line from after its time.
pub fn logged_since(since: scenarios.Checkpoint) -> List<Text> {
  since.log_lines().map(line => copy (line.cut(',').1 else panic("a line has more than its time")))
}

// Sends a datagram, and returns the one line that it logged.
pub fn logged_for(datagram: Str, client: Str = "ada") -> Text {
  since = checkpoint()
  _ = send(client, datagram)
  [line] = logged_since(since) else panic("a signal logs one line")
  line
}

pub fn events_since(since: scenarios.Checkpoint) -> List<Text> {
  logged_since(since).map(line => copy line.split('"').list()[7])
}

// Returns one text field of each line.
pub fn values_since(since: scenarios.Checkpoint, field: Str) -> List<Text> {
  logged_since(since).map(line => {
    rest = line.cut_text("\"{field}\":\"").1 else panic("{line} has no {field}")
    copy rest.cut('"').0
  })
}

test "two vessels agree on an overtake, and a doubt cancels it" {
  with_station(() => {
    expect send("ada", "PAIR ADA BEA\n") == "clear ADA BEA\n"
    expect send("ada", "SIGNAL ADA BEA 7 LLSS\n") == "accepted 7\nrequested ADA BEA port 7\n"
    expect send("bea", "PAIR BEA ADA\n") == "requested ADA BEA port 7\n"
    expect send("bea", "SIGNAL BEA ADA 1 LSLS 7\n") == "accepted 1\nagreed ADA BEA port 7\n"
    expect send("ada", "SIGNAL ADA BEA 7 LLSS\n")
      == "ignored 7 old_number\nagreed ADA BEA port 7\nabove 7\n"
    expect send("bea", "SIGNAL BEA ADA 2 SSSSS\n") == "cancelled 2\nclear BEA ADA\n"
  })
}

test "only the overtaker can finish an overtake, and only once" {
  with_station(() => {
    agree_on_7()
    expect send("bea", "SIGNAL BEA ADA 9 LSSL 7")
      == "ignored 9 nothing_to_finish\nagreed ADA BEA starboard 7\n"

    since = checkpoint()
    expect send("ada", "SIGNAL ADA BEA 8 LSSL 7") == "finished 8\nclear ADA BEA\n"
    expect logged_since(since) == [
      `"level":"info","msg":"finished","from":"ADA","to":"BEA","signal":"finish",`
        + `"before":"agreed ADA BEA starboard 7","after":"clear","number":8,"request":7}`,
    ]
    expect send("operator", "AGREED") == "page 0\nend\n"
    expect send("ada", "SIGNAL ADA BEA 8 LSSL 7") == "ignored 8 old_number\nclear ADA BEA\n"
  })
}

test "a finish ends an earlier overtake than the one that it names, but not a later one" {
  with_station(() => {
    agree_on_7()
    expect send("ada", "SIGNAL ADA BEA 9 LLSS") == "accepted 9\nrequested ADA BEA port 9\n"
    expect send("ada", "SIGNAL ADA BEA 8 LSSL 7")
      == "ignored 8 nothing_to_finish\nrequested ADA BEA port 9\n"
    expect send("ada", "SIGNAL ADA BEA 12 LSSL 11") == "finished 12\nclear ADA BEA\n"
  })
}

test "an operator closes exactly the overtake that's named" {
  with_station(() => {
    agree_on_7()
    for command in ["CLOSE ADA BEA 6", "CLOSE ADA BEA 8"] {
      expect send("operator", command).ends_with(" nothing_to_close\nagreed ADA BEA starboard 7\n")
    }

    expect send("operator", "CLOSE BEA ADA 7")
      == "ignored 7 nothing_to_close\nagreed ADA BEA starboard 7\n"
    expect send("operator", "CLOSE ADA BEA 7 #c") == "tag c\nclosed 7\nclear ADA BEA\n"
    expect send("ada", "SIGNAL ADA BEA 8 LLSS") == "accepted 8\nrequested ADA BEA port 8\n"
    expect send("operator", "CLOSE ADA BEA 7 #c")
      == "tag c\nignored 7 nothing_to_close\nrequested ADA BEA port 8\n"
    expect send("operator", "CLOSE ADA BEA 8") == "closed 8\nclear ADA BEA\n"
  })
}

test "of a close and a finish that arrive at once, just one ends the overtake" {
  with_station(() => {
    agree_on_7()
    replies = simulate(
      only: [],
      () => tasks.all(
        () => send("ada", "SIGNAL ADA BEA 8 LSSL 7"),
        () => send("operator", "CLOSE ADA BEA 7"),
      ),
    )
    expect replies == ("finished 8\nclear ADA BEA\n", "ignored 7 nothing_to_close\nclear ADA BEA\n")
      or replies == ("ignored 8 nothing_to_finish\nclear ADA BEA\n", "closed 7\nclear ADA BEA\n")
  })
}

test "of two copies that arrive at once, just one counts" {
  with_station(() => {
    replies = simulate(only: [], () => tasks.map(vessels, name => send(name, "SIGNAL A B 1 LLSS")))
    expect replies.sorted() == [
      "accepted 1\nrequested A B port 1\n",
      "ignored 1 old_number\nrequested A B port 1\nabove 1\n",
    ]
  })
}

test "callers who ask at once each get their own tag, and just one of their copies counts" {
  with_station(() => {
    (ada, bea, operator) = simulate(
      only: [],
      () => tasks.all(
        () => send("ada", "SIGNAL A B 1 LLSS #ada"),
        () => send("bea", "SIGNAL A B 1 LLSS #bea"),
        () => send("operator", "AGREED #desk"),
      ),
    )
    expect [ada.strip_prefix("tag ada\n") else "", bea.strip_prefix("tag bea\n") else ""].sorted()
      == [
        "accepted 1\nrequested A B port 1\n",
        "ignored 1 old_number\nrequested A B port 1\nabove 1\n",
      ]
    expect operator == "tag desk\npage 0\nend\n"
  })
}

test "a doubt that races an agreement always leaves the pair clear" {
  with_station(() => {
    _ = send("ada", "SIGNAL ADA BEA 1 LLS")
    _ = simulate(
      only: [],
      () => tasks.all(
        () => send("ada", "SIGNAL ADA BEA 2 SSSSS"),
        () => send("bea", "SIGNAL BEA ADA 1 LSLS 1"),
      ),
    )
    expect send("ada", "PAIR ADA BEA") == "clear ADA BEA\n"
  })
}

test "a doubt to all that races its sender's earlier request always leaves the pair clear" {
  with_station(() => {
    _ = simulate(
      only: [],
      () => tasks.all(
        () => send("ada", "SIGNAL ADA * 8 SSSSS"),
        () => send("bea", "SIGNAL ADA BEA 7 LLS"),
      ),
    )
    expect send("ada", "PAIR ADA BEA") == "clear ADA BEA\n"
  })
}

test "when both vessels doubt to all at once, just one of them counts their overtake" {
  with_station(() => {
    agree_on_7()
    replies = simulate(
      only: [],
      () => tasks.map(vessels, name => send(name, "SIGNAL {name.upper_ascii()} * 8 SSSSS")),
    )
    expect replies.sorted() == ["cancelled 8\nended 1\n", "ignored 8 nothing_to_cancel\nended 0\n"]
  })
}

test "a limit that's out of range is refused" {
  flag = each("--max-pairs 0", "--request-secs 0", "--request-secs 86401")
  scenarios.run(main, autostart: false, () => {
    refusal = scenarios.run_command("{addresses} {flag}")
    expect refusal.exit_code == 2 and refusal.stderr.contains(flag.cut(' ').0)
  })
}

test "a restart forgets the agreements, and takes a late copy as new" {
  with_station(() => {
    agree_on_7()
    send_sigterm()
    scenarios.start([])
    expect send("operator", "AGREED") == "page 0\nend\n"
    expect send("ada", "SIGNAL ADA BEA 7 LLS") == "accepted 7\nrequested ADA BEA starboard 7\n"
  })
}

test "a shutdown is prompt and clean" {
  with_station(() => {
    since = checkpoint()
    send_sigterm()
    expect since.exit_codes() == [0] and checkpoint().at - since.at < 1000
  })
}
