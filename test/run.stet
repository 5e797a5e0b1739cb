// Fills the built server to its default limit over real sockets, with the longest call signs,
// numbers and tags, and then reads the whole list of agreements.
import net
import ./harness { Server, check_reply, send }

const pair_count = 1_000_000
const batch_size = 50  // The socket's buffer holds this many, so none is lost on loopback.
const number = Int.max_value()

fn overtaker(index: Int) -> Text { "A{index.zero_pad(15)}" }
fn overtaken(index: Int) -> Text { "B{index.zero_pad(15)}" }
fn overtake(index: Int) -> Text { "{overtaker(index)} {overtaken(index)} starboard {number}" }

fn agree_on_all(beacon: net.Socket) {
  for start in 0..pair_count by batch_size {
    for index in start..start + batch_size {
      send(beacon, "SIGNAL {overtaker(index)} {overtaken(index)} {number} LLS")
      send(beacon, "SIGNAL {overtaken(index)} {overtaker(index)} 1 LSLS {number}")
    }

    for index in start..start + batch_size {
      check_reply(beacon, "accepted {number}\nrequested {overtake(index)}\n")
      check_reply(beacon, "accepted 1\nagreed {overtake(index)}\n")
    }
  }
}

fn check_every_page(desk: net.Socket) {
  for start in 0..pair_count by 16 {
    lines = List.filled_by(16, at => "agreed {overtake(start + at)}\n").join("")
    ending = if start + 16 < pair_count { "more {start + 16}" } else { "end" }
    send(desk, "AGREED {start}")
    check_reply(desk, "page {start}\n{lines}{ending}\n")

    tag = start.zero_pad(12)
    send(desk, "AGREED {start} #{tag}")
    check_reply(desk, "tag {tag}\npage {start}\n{lines}{ending}\n")
  }
}

fn main() {
  server = Server.start(log: :default)
  beacon = server.connect_vessel()
  agree_on_all(beacon)
  check_every_page(server.connect_operator())

  // Now that it's full, it takes no new pair, but a doubt of the largest size still cancels.
  send(beacon, "SIGNAL ADA BEA 1 LLS")
  check_reply(beacon, "ignored 1 station_full\nclear ADA BEA\n")
  send(beacon, "SIGNAL {overtaken(0)} {overtaker(0)} 2 ".pad_end(512, 'S'))
  check_reply(beacon, "cancelled 2\nclear {overtaken(0)} {overtaker(0)}\n")

  server.stop()
}
