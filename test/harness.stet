// Starts the built server for a script, and talks to it over real sockets.
import exec
import net
import settings
import tasks

pub type Server { process: exec.Child, vessel_port: net.Port, operator_port: net.Port }

pub fn Server.start(take log: exec.Stdio, request_secs: Int = 120) -> Server {
  program = Env.get("PROGRAM") else panic("PROGRAM isn't set")
  vessel_port = settings.port("PORT") else panic("PORT isn't set")
  operator_port = net.Port.of(Int(vessel_port) + 1) else panic("PORT is too high")
  command = exec.any_program(program, [
    "--listen",
    "127.0.0.1:{vessel_port}",
    "--operators",
    "127.0.0.1:{operator_port}",
    "--request-secs",
    "{request_secs}",
  ])
  :started(process) = exec.start(command, exec.Start { output: :pipe, error: log })
    else panic("the server didn't start")
  if Exec.stream(process, :output)?.next() is none { panic("the server didn't start") }
  Server { process, vessel_port, operator_port }
}

pub fn Server.stop(self) {
  if exec.stop(@process, :term, 10s) is not :exited(0) { panic("the server didn't stop cleanly") }
}

pub fn Server.connect_vessel(self) -> net.Socket { connect(@vessel_port) }
pub fn Server.connect_operator(self) -> net.Socket { connect(@operator_port) }

fn connect(port: net.Port) -> net.Socket {
  :ok(socket) = Udp.connect("127.0.0.1", port) else panic("couldn't open a socket")
  socket
}

pub fn send(socket: net.Socket, datagram: Str) {
  if Udp.write(socket, datagram) is not :sent { panic("couldn't send {datagram}") }
}

pub fn receive(socket: net.Socket) -> Text? {
  var reply = List<u8>()
  received = tasks.limit_waits(20s, () => Udp.receive(socket, edit reply, 1200))
  if received is :ok(_, _) { reply.into_text() } else { none }
}

pub fn check_reply(socket: net.Socket, expected: Str) {
  reply = receive(socket) else panic("no reply, but expected {expected}")
  if reply != expected { panic("got {reply}, but expected {expected}") }
}

// The socket's buffer holds twice this many, so none is lost on loopback.
const batch_size = 50

// Calls `ask` for each index below `count`, and `check` to read its replies. Asking a batch at a
// time is far faster than waiting for each reply. `ask` may send up to two datagrams.
pub fn ask_in_batches(count: Int, ask: fn(Int), check: fn(Int)) {
  for start in 0..count by batch_size {
    end = min(start + batch_size, count)
    for index in start..end { ask(index) }
    for index in start..end { check(index) }
  }
}

// The log of a server that was started with `log: :pipe`. Take it before the server stops.
pub type PipedLog { pipe: net.ConnId }

pub fn Server.piped_log(self) -> PipedLog {
  PipedLog { pipe: Exec.stream(@process, :error) else panic("the log isn't piped") }
}

// Reads until `is_enough` accepts the text so far, or until the log ends, as it does once the
// server has stopped. It fails if that takes longer than `limit`.
pub fn PipedLog.read_until(self, limit: Duration, is_enough: fn(Str) -> Bool) -> Text {
  var bytes = List<u8>()
  tasks.limit_waits(limit, () => {
    while not is_enough(bytes.utf8_lossy()) and @pipe.next() is some(more) { bytes.extend(more) }
  })

  bytes.utf8_lossy()
}
