// Starts the built server for a script, and talks to it over real sockets.
import exec
import net
import settings
import tasks

pub type Server { pub readonly process: exec.Child, vessel_port: net.Port, operator_port: net.Port }

pub fn Server.start(take log: exec.Stdio, request_secs: Int = 120) -> Server {
  program = Env.get("PROGRAM") else panic("PROGRAM isn't set")
  vessel_port = settings.port("PORT") else panic("PORT isn't set")
  operator_port = net.Port.of(Int(vessel_port) + 1) else panic("PORT is too high")
  command = exec.any_program(program, [
    "--listen",
    "127.0.0.1:{vessel_port}",
    "--operators",
    "127.0.0.1:{operator_port}",
    "--request-secs",
    "{request_secs}",
  ])
  :started(process) = exec.start(command, exec.Start { output: :pipe, error: log })
    else panic("the server didn't start")
  if Exec.stream(process, :output)?.next() is none { panic("the server didn't start") }
  Server { process, vessel_port, operator_port }
}

pub fn Server.stop(self) {
  if exec.stop(@process, :term, 10s) is not :exited(0) { panic("the server didn't stop cleanly") }
}

pub fn Server.connect_vessel(self) -> net.Socket { connect(@vessel_port) }
pub fn Server.connect_operator(self) -> net.Socket { connect(@operator_port) }

fn connect(port: net.Port) -> net.Socket {
  :ok(socket) = Udp.connect("127.0.0.1", port) else panic("couldn't open a socket")
  socket
}

pub fn send(socket: net.Socket, datagram: Str) {
  if Udp.write(socket, datagram) is not :sent { panic("couldn't send {datagram}") }
}

pub fn receive(socket: net.Socket) -> Text? {
  var reply = List<u8>()
  received = tasks.limit_waits(20s, () => Udp.receive(socket, edit reply, 1200))
  if received is :ok(_, _) { reply.into_text() } else { none }
}

pub fn check_reply(socket: net.Socket, expected: Str) {
  reply = receive(socket) else panic("no reply, but expected {expected}")
  if reply != expected { panic("got {reply}, but expected {expected}") }
}
