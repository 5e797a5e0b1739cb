// Fills the built server to its default limit over real sockets, with the longest call signs,
// numbers and tags, and then reads the whole of both lists.
import net
import ./harness { Server, ask_in_batches, check_reply, receive, send }

const pair_count = 1_000_000
const number = Int.max_value()

fn overtaker(index: Int) -> Text { "A{index.zero_pad(15)}" }
fn overtaken(index: Int) -> Text { "B{index.zero_pad(15)}" }
fn overtake(index: Int) -> Text { "{overtaker(index)} {overtaken(index)} starboard {number}" }

fn agree_on_all(beacon: net.Socket) {
  ask_in_batches(
    pair_count,
    index => {
      send(beacon, "SIGNAL {overtaker(index)} {overtaken(index)} {number} LLS")
      send(beacon, "SIGNAL {overtaken(index)} {overtaker(index)} 1 LSLS {number}")
    },
    index => {
      check_reply(beacon, "accepted {number}\nrequested {overtake(index)}\n")
      check_reply(beacon, "accepted 1\nagreed {overtake(index)}\n")
    },
  )
}

fn check_every_page(desk: net.Socket) {
  for start in 0..pair_count by 16 {
    lines = List.filled_by(16, at => "agreed {overtake(start + at)}\n").join("")
    ending = if start + 16 < pair_count { "more {start + 16}" } else { "end" }
    send(desk, "AGREED {start}")
    check_reply(desk, "page {start}\n{lines}{ending}\n")

    tag = start.zero_pad(12)
    send(desk, "AGREED {start} #{tag}")
    check_reply(desk, "tag {tag}\npage {start}\n{lines}{ending}\n")
  }
}

// No age can be more than the time since `began`.
fn check_every_active_page(desk: net.Socket, began: MonotonicTime) {
  for start in 0..pair_count by 12 {
    tag = start.zero_pad(12)
    send(desk, "ACTIVE {start} #{tag}")
    reply = receive(desk) else panic("no page at {start}")
    max_age = (Clock.monotonic() - began).seconds()

    var expected = "tag {tag}\npage {start}\n"
    lines = reply.lines()
    for index in start..min(start + 12, pair_count) {
      age = lines.get(index - start + 2)?.cut_last(' ').1?.to_int() else panic("got {reply}")
      if not 0 <= age <= max_age { panic("got {reply} after {max_age} seconds") }
      expected.add("agreed {overtake(index)} {age}\n")
    }

    expected.add(if start + 12 < pair_count { "more {start + 12}\n" } else { "end\n" })
    if reply != expected { panic("got {reply}, but expected {expected}") }
  }
}

fn main() {
  began = Clock.monotonic()
  server = Server.start(log: :default)
  beacon = server.connect_vessel()
  agree_on_all(beacon)
  desk = server.connect_operator()
  check_every_page(desk)
  check_every_active_page(desk, began)

  // Now that it's full, it takes no new pair, but a doubt of the largest size still cancels.
  send(beacon, "SIGNAL ADA BEA 1 LLS")
  check_reply(beacon, "ignored 1 station_full\nclear ADA BEA\n")
  send(beacon, "SIGNAL {overtaken(0)} {overtaker(0)} 2 ".pad_end(512, 'S'))
  check_reply(beacon, "cancelled 2\nclear {overtaken(0)} {overtaker(0)}\n")

  // The largest close ends its overtake, and the largest finish leaves a later one alone.
  last = pair_count - 1
  send(desk, "CLOSE {overtaker(last)} {overtaken(last)} {number} ".pad_end(512, ' '))
  check_reply(desk, "closed {number}\nclear {overtaker(last)} {overtaken(last)}\n")
  send(beacon, "SIGNAL {overtaker(1)} {overtaken(1)} {number} LSSL {number - 1}".pad_end(512, ' '))
  check_reply(beacon, "ignored {number} nothing_to_finish\nagreed {overtake(1)}\n")

  server.stop()
}
