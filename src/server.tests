// Three vessels and an operator use the server at once, over a network that loses, duplicates and
// reorders datagrams. A witness sees what they send and are told, and what the station logs.
import fake_net
import fake_net { Network }
import random
import sim
import system

const host: net.Host = "127.0.0.1"
const vessel_port: net.Port = 8090
const operator_port: net.Port = 8091
const call_signs: List<Text> = ["ADA", "BEA", "CYD"]

// An overtake is written as the station writes it, as in "ADA BEA port 7".
shared type Sightings {
  requested: Set<Text> = Set(),
  consented: Set<Text> = Set(),  // by the vessel to be overtaken
  reported: Set<Text> = Set(),   // as agreed, in a reply or in the log
  changes: List<Text> = [],      // the sender and number of each datagram that changed a pair
}

shared port Witness = Sightings {
  note_request,
  note_consent,
  note_line,
  note_change,
  rules_hold,
  agreed_count,
}

fn Sightings.note_request(edit self, overtake: Str) { @requested.add(overtake) }
fn Sightings.note_consent(edit self, overtake: Str) { @consented.add(overtake) }
fn Sightings.note_change(edit self, datagram: Str) { @changes.push(datagram) }
fn Sightings.agreed_count(self) -> Int { @reported.size }

fn Sightings.note_line(edit self, line: Str) {
  if line.strip_prefix("agreed ") is some(overtake) { @reported.add(overtake) }
}

fn Sightings.rules_hold(self) -> Bool {
  @requested.has_all(@reported)
    and @consented.has_all(@reported)
    and Set.of(@changes).size == @changes.size
}

data WitnessedLog {}

WitnessedLog is Log {
  fn is_enabled(self, _level: system.LogLevel) -> Bool { true }
  fn line(self, _line: LogLine) {}

  fn record(self, record: system.LogRecord) {
    Witness.note_line(field(record, "after"))
    if field(record, "before") != field(record, "after") {
      Witness.note_change("{field(record, "from")} {field(record, "number")}")
    }
  }
}

fn field(record: system.LogRecord, name: Str) -> Text {
  value = record.field(name) else panic("every signal's line has this field")
  value.to_text().trim_chars("\"")
}

fn connect(port: net.Port) -> net.Socket {
  :ok(socket) = Udp.connect(host, port) else panic("the fake network has room")
  socket
}

// Sends a datagram, and returns the lines that arrive in the next 200 ms. Those may be late
// replies.
fn exchange(socket: net.Socket, datagram: Str) -> List<Text> {
  _ = Udp.write(socket, datagram)
  var bytes = List<u8>()
  tasks.limit_waits(200ms, () => {
    while Udp.receive(socket, edit bytes, 1200) is :ok(_, _) {}
  })

  lines: List<Text> = bytes.utf8_lossy().lines().map(line => copy line)
  for line in lines { Witness.note_line(line) }
  lines
}

// The vessel often changes its mind about the side, and agrees to some of the requests it hears of.
fn run_vessel(socket: net.Socket, name: Str, seed: Int, turns: Int) {
  var dice = random.new(u64(seed))
  others = call_signs.filter(other => other != name)
  for number in 1..=turns {
    other = others[dice.below(others.size)]
    heard =
      exchange(socket, "PAIR {name} {other}").last_where(line => line.starts_with("requested "))
    if heard?.words().list() is some([_, overtaker, overtaken, side, request])
        and overtaken == name
        and dice.below(4) > 0 {
      Witness.note_consent("{overtaker} {name} {side} {request}")
      _ = exchange(socket, "SIGNAL {name} {overtaker} {number} LSLS {request}")
    } else if dice.below(5) == 0 {
      _ = exchange(socket, "SIGNAL {name} {other} {number} SSSSS")
    } else {
      (side, pattern) = if dice.below(2) == 0 { ("starboard", "LLS") } else { ("port", "LLSS") }
      Witness.note_request("{name} {other} {side} {number}")
      _ = exchange(socket, "SIGNAL {name} {other} {number} {pattern}")
      sim.sleep(100ms * dice.below(8))  // It may or may not wait long enough for an answer.
    }
  }
}

fn run_operator(socket: net.Socket, turns: Int) {
  for _ in 0..turns {
    _ = exchange(socket, "AGREED")
    sim.sleep(300ms)
  }
}

type Channel {
  vessels: net.Socket,
  operators: net.Socket,
  beacons: List<net.Socket>,
  desk: net.Socket,
}

fn lossy_channel() -> Channel {
  Network.set_faults(fake_net.Faults {
    losses_per_1000: 150,
    duplicates_per_1000: 300,
    max_datagram_delay_ms: 150,
  })

  Channel {
    vessels: net.listen_udp(host, vessel_port),
    operators: net.listen_udp(host, operator_port),
    beacons: call_signs.map(_ => connect(vessel_port)),
    desk: connect(operator_port),
  }
}

fn Channel.run_clients(self, seed: Int, turns: Int) {
  _ = tasks.all(
    () => tasks.map_index(3, i => run_vessel(@beacons[i], call_signs[i], seed * 3 + i, turns)),
    () => run_operator(@desk, turns),
  )
}

fn Channel.play(self, seed: Int, turns: Int) {
  with Log = WitnessedLog {} {
    tasks.cancel_when(() => @run_clients(seed, turns), () => run(@vessels, @operators, 100))
  }
}

with fake_net, Witness = Sightings {}

test "on a lossy network, only a requested side is ever agreed, and no datagram counts twice" {
  channel = lossy_channel()
  always(() => Witness.rules_hold(), () => simulate(() => channel.play(Sim.below(1000), turns: 4)))
}

// An outage can rightly stop every agreement, so the test above can't expect any.
test "the same holds in long runs, in which vessels do reach agreements" {
  channel = lossy_channel()
  always(() => Witness.rules_hold(), () => channel.play(each(0..50), turns: 40))
  expect Witness.agreed_count() > 0
}
