// A scene runs the real main on a simulated network and clock. Those here start and stop it. The
// rest are in scenes/, by subject, and share these helpers.
import server/scenarios { checkpoint, send_sigterm, udp_connect_to, wait, write_bytes }

with scenarios

pub const vessels: List<Text> = ["ada", "bea"]

const addresses = "--listen 127.0.0.1:8090 --operators 127.0.0.1:8091"

pub fn with_station(max_pairs: Int = 1000, request_secs: Int? = none, scenario: fn()) {
  var flags = "{addresses} --max-pairs {max_pairs}"
  if request_secs is some(seconds) { flags.add(" --request-secs {seconds}") }
  settings: List<Text> = flags.words().map(word => "{word}")
  scenarios.run(main, settings: settings, () => {
    for vessel in vessels { udp_connect_to(vessel, 8090) }
    udp_connect_to("operator", 8091)
    scenario()
  })
}

// Sends one datagram, and returns the reply, or "" if there's none within a second.
pub fn send(client: Str, datagram: [u8]) -> Text {
  write_bytes(client, datagram, 1s).bytes().utf8_lossy()
}

pub fn agree_on_7() {
  expect send("ada", "SIGNAL ADA BEA 7 LLS") == "accepted 7\nrequested ADA BEA starboard 7\n"
  expect send("bea", "SIGNAL BEA ADA 1 LSLS 7") == "accepted 1\nagreed ADA BEA starboard 7\n"
}

// Waits until that long after `start`.
pub fn wait_until(start: MonotonicTime, time: Duration) { wait(start + time - Clock.monotonic()) }

// Returns each line from after its time.
pub fn logged_since(since: scenarios.Checkpoint) -> List<Text> {
  since.log_lines().map(line => copy (line.cut(',').1 else panic("a line has more than its time")))
}

// Sends a datagram, and returns the one line that it logged.
pub fn logged_for(datagram: Str, client: Str = "ada") -> Text {
  since = checkpoint()
  _ = send(client, datagram)
  [line] = logged_since(since) else panic("a signal logs one line")
  line
}

pub fn events_since(since: scenarios.Checkpoint) -> List<Text> {
  logged_since(since).map(line => copy line.split('"').list()[7])
}

// Returns one text field of each line.
pub fn values_since(since: scenarios.Checkpoint, field: Str) -> List<Text> {
  logged_since(since).map(line => {
    rest = line.cut_text("\"{field}\":\"").1 else panic("{line} has no {field}")
    copy rest.cut('"').0
  })
}

test "a limit that's out of range is refused" {
  flag = each("--max-pairs 0", "--request-secs 0", "--request-secs 86401")
  scenarios.run(main, autostart: false, () => {
    refusal = scenarios.run_command("{addresses} {flag}")
    expect refusal.exit_code == 2 and refusal.stderr.contains(flag.cut(' ').0)
  })
}

test "a restart forgets the agreements, and takes a late copy as new" {
  with_station(() => {
    agree_on_7()
    send_sigterm()
    scenarios.start([])
    expect send("operator", "AGREED") == "page 0\nend\n"
    expect send("ada", "SIGNAL ADA BEA 7 LLS") == "accepted 7\nrequested ADA BEA starboard 7\n"
  })
}

test "a shutdown is prompt and clean" {
  with_station(() => {
    since = checkpoint()
    send_sigterm()
    expect since.exit_codes() == [0] and checkpoint().at - since.at < 1000
  })
}
