// Three vessels, a convoy and an operator use the server at once, over a network that loses,
// duplicates and reorders datagrams. A witness sees what they send and are told, and what the
// station logs.
import fake_net
import fake_net { Network }
import random
import sim
import system
import ./station { Listing }

const host: net.Host = "127.0.0.1"
const vessel_port: net.Port = 8090
const operator_port: net.Port = 8091
const call_signs: List<Text> = ["ADA", "BEA", "CYD"]

// An overtake is written as the station writes it, as in "ADA BEA port 7".
shared type Sightings {
  requested: Set<Text> = Set(),
  consented: Set<Text> = Set(),  // by the vessel to be overtaken
  reported: Set<Text> = Set(),   // as agreed, in a reply or in the log
  changes: List<Text> = [],      // the sender and number of each datagram that changed a pair

  doubts: Set<(Text, Int)> = Set(),             // the sender and number of each that was sent
  last_doubt: Map<(Text, Text), Int> = Map(),   // the highest that arrived, by sender and receiver
  last_signal: Map<(Text, Text), Int> = Map(),  // the same, of any signal
  standing: Map<(Text, Text), Text> = Map(),    // each pair's latest status in the log
  cancelled: Set<Text> = Set(),                 // the overtakes that a doubt should have ended
  late_cancels: Int = 0,                        // by a doubt that its sender's next signal overtook

  // Of doubts to all: each sender's highest, the overtakes that the latest should have ended by its
  // last line, how many each is logged to have cancelled, and the replies that gave another count.
  last_doubt_to_all: Map<Text, Int> = Map(),
  being_cancelled: Set<Text> = Set(),
  logged_counts: Map<(Text, Int), Int> = Map(),
  miscounted: Set<Text> = Set(),

  ended: Map<Text, Text> = Map(),  // each that was finished, closed or lapsed, and which of those
  wrongly_ended: Set<Text> = Set(),

  // The list that the operator is reading, and what has belonged in it since it began.
  listing: Listing = :agreed,
  always_due: Set<Text> = Set(),
  ever_due: Set<Text> = Set(),

  misread: Set<Text> = Set(),  // the overtakes that a list left out, repeated or made up
  longest_list: Int = 0,
}

// What the log says of one signal.
data Entry { from: Text, to: Text, number: Int, before: Text, after: Text }

shared port Witness = Sightings {
  note_request,
  note_consent,
  note_line,
  note_doubt,
  note_entry,
  note_doubt_to_all,
  note_count,
  note_status,
  note_end,
  begin_list,
  end_list,
  binds_only_what_was_requested,
  counts_nothing_twice,
  doubts_cancel_for_good,
  counts_match_the_log,
  ends_are_right_and_final,
  lists_are_right,
  end_count,
  agreed_count,
  cancel_count,
  late_cancel_count,
  largest_count,
  longest_list_size,
}

fn Sightings.note_request(edit self, overtake: Str) { @requested.add(overtake) }
fn Sightings.note_consent(edit self, overtake: Str) { @consented.add(overtake) }
fn Sightings.note_doubt(edit self, from: Str, number: Int) { @doubts.add((from, number)) }
fn Sightings.cancel_count(self) -> Int { @cancelled.size }
fn Sightings.end_count(self, event: Str) -> Int { @ended.count((_, how) => how == event) }
fn Sightings.late_cancel_count(self) -> Int { @late_cancels }
fn Sightings.largest_count(self) -> Int { @logged_counts.values().max() else 0 }
fn Sightings.longest_list_size(self) -> Int { @longest_list }

// This leaves out the convoy.
fn Sightings.agreed_count(self) -> Int {
  @reported.count(overtake => call_signs.any(name => overtake.starts_with(name)))
}

fn Sightings.note_line(edit self, line: Str) {
  if without_age(line).strip_prefix("agreed ") is some(overtake) { @reported.add(overtake) }
}

// `named` is the overtake that the finish, the close or the lapse was for.
fn Sightings.note_end(edit self, event: Text, before: Str, named: (Text, Text, Int)) {
  [state, overtaker, overtaken, _, number] = before.words().list() else panic("nothing stood")
  request = number.to_int() else panic("a request has a number")
  is_right = overtaker == named.0
    and overtaken == named.1
    and (request == named.2 or (event == "finished" and request < named.2))
    and (event != "lapsed" or state == "requested")

  overtake = overtake_in(before) else panic("nothing stood")
  if not is_right or @ended.has(overtake) { @wrongly_ended.add(overtake) }
  @ended[overtake] = event
}

// The log tells the witness when a datagram arrived, but only its sender says that it was a doubt.
fn Sightings.note_entry(edit self, entry: Entry) {
  @cancelled.add_all(replace(edit @being_cancelled, Set()))
  @note_line(entry.after)
  if entry.before != entry.after { @changes.push("{entry.from} {entry.number}") }

  route = (entry.from, entry.to)
  pair = pair_of(entry.from, entry.to)
  last_signal = @last_signal.get(route) else 0
  if @doubts.has((entry.from, entry.number)) and entry.number > (@last_doubt.get(route) else 0) {
    @last_doubt[route] = entry.number
    if overtake_in(@standing.get(pair) else "clear") is some(overtake) {
      @cancelled.add(overtake)
      if entry.number < last_signal { @late_cancels += 1 }
    }
  }

  @last_signal[route] = max(last_signal, entry.number)
  @note_status(entry.from, entry.to, entry.after)
}

// The first line of a doubt to all says that it has arrived for every pair. `to` is `*` if it
// cancelled nothing.
fn Sightings.note_doubt_to_all(edit self, from: Text, to: Text, number: Int) {
  if number > (@last_doubt_to_all.get(from) else 0) {
    @last_doubt_to_all[from] = number
    for other in call_signs {
      @last_doubt[(from, other)] = max(@last_doubt.get((from, other)) else 0, number)
      if overtake_in(@standing.get(pair_of(from, other)) else "clear") is some(overtake) {
        @being_cancelled.add(overtake)
      }
    }
  }

  if to == "*" { return }
  @logged_counts.increment((from, number))
  @changes.push("{from} {number} {to}")
  @note_status(from, to, "clear")
}

// `lines` are a reply to a doubt to all, whose tag is its sender.
fn Sightings.note_count(edit self, lines: [Text]) {
  reply = lines.join(" ")
  is_right = match reply.words().list() {
    ["tag", from, "cancelled", number, "ended", count] => {
      logged = @logged_counts.get((copy from, number.to_int() else panic("it's a number")))
      logged is not none and logged == count.to_int()
    }
    ["tag", _, "ignored", _, "old_number" | "nothing_to_cancel", "ended", "0"] => true
    else => false
  }

  if not is_right { @miscounted.add(reply) }
}

fn pair_of(a: Text, b: Text) -> (Text, Text) {
  if a < b { (a, b) } else { (b, a) }
}

fn Sightings.note_status(edit self, a: Text, b: Text, status: Text) {
  @standing[pair_of(a, b)] = status
  if overtake_in(status) is some(each) and @ended.has(each) { @wrongly_ended.add(each) }

  due = @due_now()
  @always_due = @always_due.intersection(due)
  @ever_due.add_all(due)
}

fn Sightings.due_now(self) -> Set<Text> {
  Set.of(@standing.filter_map((_, status) => {
    if @listing == :active or status.starts_with("agreed ") { overtake_in(status) } else { none }
  }))
}

fn Sightings.begin_list(edit self, listing: Listing) {
  @listing = listing
  @always_due = @due_now()
  @ever_due = @due_now()
}

// An overtake that belonged there for only a part of the time may be listed or not.
fn Sightings.end_list(edit self, listed: [Text]) {
  @misread.extend(
    @always_due.keys().filter(overtake => listed.count(each => each == overtake) != 1)
  )
  @misread.extend(listed.filter(overtake => not @ever_due.has(overtake)))
  if @listing == :agreed { @longest_list = max(@longest_list, listed.size) }
}

fn overtake_in(status: Str) -> Text? { try status.cut(' ').1 }

// Takes the age off a row of the active overtakes.
fn without_age(line: Str) -> Str {
  if line.words().count() == 6 { line.cut_last(' ').0 } else { line }
}

fn Sightings.binds_only_what_was_requested(self) -> Bool {
  @requested.has_all(@reported) and @consented.has_all(@reported)
}

fn Sightings.counts_nothing_twice(self) -> Bool { Set.of(@changes).size == @changes.size }

fn Sightings.doubts_cancel_for_good(self) -> Bool {
  not @standing.any(
    (_, status) => overtake_in(status) is some(overtake) and @cancelled.has(overtake)
  )
}

fn Sightings.counts_match_the_log(self) -> Bool { @miscounted.is_empty() }

fn Sightings.ends_are_right_and_final(self) -> Bool { @wrongly_ended.is_empty() }

fn Sightings.lists_are_right(self) -> Bool { @misread.is_empty() }

// Each rule has an `always` of its own, so that a failure says which one broke.
fn watch(work: fn()) {
  watch_agreements(() => watch_doubts(() => watch_ends(() => watch_lists(work))))
}

fn watch_agreements(work: fn()) {
  always(
    () => Witness.binds_only_what_was_requested(),
    () => always(() => Witness.counts_nothing_twice(), work),
  )
}

fn watch_doubts(work: fn()) {
  always(
    () => Witness.doubts_cancel_for_good(),
    () => always(() => Witness.counts_match_the_log(), work),
  )
}

fn watch_ends(work: fn()) { always(() => Witness.ends_are_right_and_final(), work) }
fn watch_lists(work: fn()) { always(() => Witness.lists_are_right(), work) }

data WitnessedLog {}

WitnessedLog is Log {
  fn is_enabled(self, _level: system.LogLevel) -> Bool { true }
  fn line(self, _line: LogLine) {}

  fn record(self, record: system.LogRecord) {
    // A close or a lapse has no sender.
    is_signal = record.field("from") is not none
    from = field(record, if is_signal { "from" } else { "overtaker" })
    to = field(record, if is_signal { "to" } else { "overtaken" })
    if is_signal and field(record, "signal") == "doubt_to_all" {
      Witness.note_doubt_to_all(from, to, signal_number(record))
      return
    }

    (before, after) = (field(record, "before"), field(record, "after"))
    if is_signal {
      Witness.note_entry(Entry { from, to, number: signal_number(record), before, after })
    } else {
      Witness.note_status(from, to, after)
    }

    event = "{record.message}"
    if event is "finished" | "closed" | "lapsed" {
      request = field(record, "request").to_int() else panic("an end names a request")
      Witness.note_end(event, before, (from, to, request))
    }
  }
}

fn field(record: system.LogRecord, name: Str) -> Text {
  value = record.field(name) else panic("every such line has this field")
  value.to_text().trim_chars("\"")
}

fn signal_number(record: system.LogRecord) -> Int {
  field(record, "number").to_int() else panic("a signal has a number")
}

fn connect(port: net.Port) -> net.Socket {
  :ok(socket) = Udp.connect(host, port) else panic("the fake network has room")
  socket
}

// Sends a datagram, and returns the lines that arrive in the next 200 ms. Those may be late
// replies.
fn exchange(socket: net.Socket, datagram: Str) -> List<Text> {
  _ = Udp.write(socket, datagram)
  var bytes = List<u8>()
  tasks.limit_waits(200ms, () => {
    while Udp.receive(socket, edit bytes, 1200) is :ok(_, _) {}
  })

  lines: List<Text> = bytes.utf8_lossy().lines().map(line => copy line)
  for at, line in lines {
    Witness.note_line(line)
    if line.starts_with("ended ") { Witness.note_count(lines[at - 2..at + 1]) }
  }

  lines
}

// The vessel often changes its mind about the side, and agrees to some of the requests it hears of.
// It may finish its last request whatever became of it.
fn run_vessel(socket: net.Socket, name: Str, seed: Int, turns: Int) {
  var dice = random.new(u64(seed)), last_request = Map<Text, Int>()
  others = call_signs.filter(other => other != name)
  for number in 1..=turns {
    other = others[dice.below(others.size)]
    heard =
      exchange(socket, "PAIR {name} {other}").last_where(line => line.starts_with("requested "))
    if heard?.words().list() is some([_, overtaker, overtaken, side, request])
        and overtaken == name
        and dice.below(4) > 0 {
      Witness.note_consent("{overtaker} {name} {side} {request}")
      _ = exchange(socket, "SIGNAL {name} {overtaker} {number} LSLS {request}")
    } else if dice.below(5) == 0 {
      Witness.note_doubt(name, number)
      _ = exchange(socket, "SIGNAL {name} {other} {number} SSSSS")
    } else if dice.below(8) == 0 {
      _ = exchange(socket, "SIGNAL {name} * {number} SSSSS #{name}")
    } else if dice.below(4) == 0 and last_request.get(other) is some(request) {
      _ = exchange(socket, "SIGNAL {name} {other} {number} LSSL {request}")
    } else {
      last_request[other] = number
      (side, pattern) = if dice.below(2) == 0 { ("starboard", "LLS") } else { ("port", "LLSS") }
      Witness.note_request("{name} {other} {side} {number}")
      _ = exchange(socket, "SIGNAL {name} {other} {number} {pattern}")
      sim.sleep(100ms * dice.below(8))  // It may or may not wait long enough for an answer.
    }
  }
}

// Other vessels agree once and stay agreed, until the list takes more than one page.
fn run_convoy(socket: net.Socket, size: Int) {
  for n in 0..size {
    Witness.note_request("A{n} B{n} port 1")
    _ = exchange(socket, "SIGNAL A{n} B{n} 1 LLSS")
    Witness.note_consent("A{n} B{n} port 1")
    _ = exchange(socket, "SIGNAL B{n} A{n} 1 LSLS 1")
  }
}

// Asks for a page until it comes, and returns its overtakes and its last line. Only the tag sets it
// apart from the late replies to earlier questions.
fn read_page(socket: net.Socket, listing: Listing, start: Str, tag: Str) -> List<Text>? {
  for _ in 0..10 {
    _ = Udp.write(socket, "{listing.name.upper_ascii()} {start} #{tag}")
    if tasks.limit_waits(500ms, () => receive_tagged(socket, tag)) is some(lines) {
      expect lines.first() == "page {start}"
      return copy lines[1..]
    }
  }

  none
}

fn receive_tagged(socket: net.Socket, tag: Str) -> List<Text>? {
  loop {
    var bytes = List<u8>()
    if Udp.receive(socket, edit bytes, 1200) is not :ok(_, _) { return none }
    lines: List<Text> = bytes.utf8_lossy().lines().map(line => copy line)
    for line in lines { Witness.note_line(line) }
    if lines.first() == "tag {tag}" { return copy lines[1..] }
  }
}

fn read_list(socket: net.Socket, listing: Listing, turn: Int) -> List<Text>? {
  var listed = List<Text>(), start: Text = "0"
  loop {
    for line in try read_page(socket, listing, start, "{turn}{listing.name}{start}") {
      match without_age(line).cut(' ') {
        ("agreed" | "requested", some(overtake)) => listed.push(overtake)
        ("more", some(next)) => start = next
        ("end", none) => return listed
        else => panic("a page has no such line as {line}")
      }
    }
  }
}

// The operator reads both lists, and closes the first that it sees of the three vessels' overtakes.
fn run_operator(socket: net.Socket, turns: Int) {
  for turn in 0..turns {
    for listing in Listing.all {
      Witness.begin_list(listing)
      listed = read_list(socket, listing, turn) else continue
      Witness.end_list(listed)
      if listing == :active
          and listed.first_where(each => call_signs.any(name => each.starts_with(name)))
            is some(each)
          and each.words().list() is [overtaker, overtaken, _, request] {
        _ = exchange(socket, "CLOSE {overtaker} {overtaken} {request}")
      }
    }

    sim.sleep(300ms)
  }
}

type Channel {
  vessels: net.Socket,
  operators: net.Socket,
  beacons: List<net.Socket>,
  convoy: net.Socket,
  desk: net.Socket,
}

fn lossy_channel(max_delay_ms: Int = 150) -> Channel {
  Network.set_faults(fake_net.Faults {
    losses_per_1000: 150,
    duplicates_per_1000: 300,
    max_datagram_delay_ms: max_delay_ms,
  })

  Channel {
    vessels: net.listen_udp(host, vessel_port),
    operators: net.listen_udp(host, operator_port),
    beacons: call_signs.map(_ => connect(vessel_port)),
    convoy: connect(vessel_port),
    desk: connect(operator_port),
  }
}

fn Channel.run_clients(self, seed: Int, turns: Int, convoy_size: Int) {
  _ = tasks.all(
    () => tasks.map_index(3, i => run_vessel(@beacons[i], call_signs[i], seed * 3 + i, turns)),
    () => run_convoy(@convoy, convoy_size),
    () => run_operator(@desk, turns),
  )
}

fn Channel.play(self, seed: Int, turns: Int, request_secs: RequestSeconds, convoy_size: Int = 0) {
  with Log = WitnessedLog {} {
    tasks.cancel_when(
      () => @run_clients(seed, turns, convoy_size),
      () => run(@vessels, @operators, 100, request_secs),
    )
  }
}

with fake_net, Witness = Sightings {}

test "on a lossy network, the rules always hold" {
  channel = lossy_channel()
  watch(() => simulate(() => channel.play(Sim.below(1000), turns: 4, request_secs: 1)))
}

// An outage can rightly stop every agreement, so the test above can't expect any.
test "they hold in long runs, in which vessels do reach agreements and end them" {
  channel = lossy_channel()
  watch(() => channel.play(each(0..50), turns: 40, request_secs: 2, convoy_size: 40))
  expect Witness.agreed_count() > 0 and Witness.cancel_count() > 0
  expect Witness.longest_list_size() > replies.page_size(:agreed)
  expect Witness.end_count("closed") > 0
}

// A vessel's signals are at least 400 ms apart, so it takes a longer delay to reorder them.
test "they hold on a network so slow that a doubt arrives after its sender's next signal" {
  channel = lossy_channel(max_delay_ms: 3000)
  watch(() => channel.play(each(0..5), turns: 200, request_secs: 3))
  expect Witness.agreed_count() > 0 and Witness.late_cancel_count() > 0
  expect Witness.end_count("finished") > 0 and Witness.end_count("lapsed") > 0
  expect Witness.largest_count() == 2
}
