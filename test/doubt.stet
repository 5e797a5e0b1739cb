// Has one vessel of the built server cancel a great many overtakes, up to the default limit, with
// the largest doubt to all.
import net
import ./harness { Server, ask_in_batches, check_reply, send }

const tanker = "TANKER0123456789"
const number = Int.max_value()

fn overtaker(index: Int) -> Text { "A{index.zero_pad(15)}" }

fn surround_and_doubt(beacon: net.Socket, count: Int) {
  ask_in_batches(
    count,
    index => send(beacon, "SIGNAL {overtaker(index)} {tanker} 1 LLS"),
    index => check_reply(beacon, "accepted 1\nrequested {overtaker(index)} {tanker} starboard 1\n"),
  )

  doubt = "SIGNAL {tanker} * {number} ".pad_end(512, 'S')
  send(beacon, doubt)
  check_reply(beacon, "cancelled {number}\nended {count}\n")
  send(beacon, doubt)
  check_reply(beacon, "ignored {number} old_number\nended 0\nabove {number}\n")
}

// The server's buffer holds this many lines, so none is dropped while the pipe isn't read.
fn check_each_is_logged_in_order() {
  server = Server.start(log: :pipe)
  log = server.piped_log()
  surround_and_doubt(server.connect_vessel(), 1000)
  logged = log.read_until(20s, text => text.contains("old_number"))
  server.stop()

  if not logged.contains("old_number") { panic("the log ended") }
  lines = logged.lines().filter(line => line.contains(`"msg":"cancelled"`))
  if lines.size != 1000 { panic("the log names {lines.size} overtakes") }
  for index, line in lines {
    if not line.contains("\"to\":\"{overtaker(index)}\"") { panic("line {index} is {line}") }
  }
}

fn check_a_full_station_is_cleared() {
  server = Server.start(log: :default, request_secs: 86_400)
  surround_and_doubt(server.connect_vessel(), 1_000_000)

  desk = server.connect_operator()
  send(desk, "ACTIVE")
  check_reply(desk, "page 0\nend\n")
  server.stop()
}

fn main() {
  check_each_is_logged_in_order()
  check_a_full_station_is_cleared()
}
