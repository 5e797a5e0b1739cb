// Checks what the built server logs for the datagrams that it drops. The runtime writes the warning
// about a long one, so a scene doesn't see it.
import ./harness { Server, check_reply, send }

fn main() {
  server = Server.start(log: :pipe)
  log = server.piped_log()
  for socket in [server.connect_vessel(), server.connect_operator()] {
    for _ in 0..2 {
      send(socket, "SIGNAL ADA BEA 1 ".pad_end(513, 'S'))
      send(socket, "HELLO")
    }

    // Replies come in order, so this shows that those were read, and that none was answered.
    send(socket, "PAIR ADA BEA")
    check_reply(socket, "clear ADA BEA\n")
  }

  server.stop()
  logged = log.read_until(20s, _ => false)
  if not (logged.lines() is [line]
      and line.contains(`"level":"warn"`)
      and line.contains("over the 512 bytes")) {
    panic("expected just one warning, but the log has {logged}")
  }
}
