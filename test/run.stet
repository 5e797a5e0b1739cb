// Fills the built server to its default limit over real sockets, with the longest call signs and
// numbers, and then reads the whole list of agreements.
import exec
import net
import settings
import tasks

const pair_count = 1_000_000
const batch_size = 50  // The socket's buffer holds this many, so none is lost on loopback.
const number = Int.max_value()

fn overtaker(index: Int) -> Text { "A{index.zero_pad(15)}" }
fn overtaken(index: Int) -> Text { "B{index.zero_pad(15)}" }
fn overtake(index: Int) -> Text { "{overtaker(index)} {overtaken(index)} starboard {number}" }

fn connect(port: net.Port) -> net.Socket {
  :ok(socket) = Udp.connect("127.0.0.1", port) else panic("couldn't open a socket")
  socket
}

fn send(socket: net.Socket, datagram: Str) {
  if Udp.write(socket, datagram) is not :sent { panic("couldn't send {datagram}") }
}

fn check_reply(socket: net.Socket, expected: Str) {
  var reply = List<u8>()
  received = tasks.limit_waits(20s, () => Udp.receive(socket, edit reply, 1200))
  if received is not :ok(_, _) { panic("no reply, but expected {expected}") }
  if reply != expected.bytes { panic("got {reply.utf8_lossy()}, but expected {expected}") }
}

fn agree_on_all(beacon: net.Socket) {
  for start in 0..pair_count by batch_size {
    for index in start..start + batch_size {
      send(beacon, "SIGNAL {overtaker(index)} {overtaken(index)} {number} LLS")
      send(beacon, "SIGNAL {overtaken(index)} {overtaker(index)} 1 LSLS {number}")
    }

    for index in start..start + batch_size {
      check_reply(beacon, "accepted {number}\nrequested {overtake(index)}\n")
      check_reply(beacon, "accepted 1\nagreed {overtake(index)}\n")
    }
  }
}

fn check_every_page(desk: net.Socket) {
  for start in 0..pair_count by 16 {
    lines = List.filled_by(16, at => "agreed {overtake(start + at)}\n").join("")
    ending = if start + 16 < pair_count { "more {start + 16}" } else { "end" }
    send(desk, "AGREED {start}")
    check_reply(desk, "page {start}\n{lines}{ending}\n")
  }
}

fn main() {
  program = Env.get("PROGRAM") else panic("PROGRAM isn't set")
  port = settings.port("PORT") else panic("PORT isn't set")
  operator_port = net.Port.of(Int(port) + 1) else panic("PORT is too high")
  command = exec.any_program(program, [
    "--listen",
    "127.0.0.1:{port}",
    "--operators",
    "127.0.0.1:{operator_port}",
  ])
  :started(server) =
    exec.start(command, exec.Start { output: :pipe }) else panic("the server didn't start")
  if Exec.stream(server, :output)?.next() is none { panic("the server didn't start") }

  beacon = connect(port)
  agree_on_all(beacon)
  check_every_page(connect(operator_port))

  // Now that it's full, it takes no new pair, but a doubt of the largest size still cancels.
  send(beacon, "SIGNAL ADA BEA 1 LLS")
  check_reply(beacon, "ignored 1 station_full\nclear ADA BEA\n")
  send(beacon, "SIGNAL {overtaken(0)} {overtaker(0)} 2 ".pad_end(512, 'S'))
  check_reply(beacon, "cancelled 2\nclear {overtaken(0)} {overtaker(0)}\n")

  if exec.stop(server, :term, 10s) is not :exited(0) { panic("the server didn't stop cleanly") }
}
