// Checks what the built server logs for the datagrams that it drops. The runtime writes the warning
// about a long one, so a scene doesn't see it.
import ./harness { Server, check_reply, send }

fn main() {
  server = Server.start(log: :pipe)
  log = Exec.stream(server.process, :error) else panic("the log isn't piped")
  for socket in [server.connect_vessel(), server.connect_operator()] {
    for _ in 0..2 {
      send(socket, "SIGNAL ADA BEA 1 ".pad_end(513, 'S'))
      send(socket, "HELLO")
    }

    // Replies come in order, so this shows that those were read, and that none was answered.
    send(socket, "PAIR ADA BEA")
    check_reply(socket, "clear ADA BEA\n")
  }

  server.stop()
  var text = List<u8>()
  while log.next() is some(bytes) { text.extend(bytes) }
  lines = text.utf8_lossy()
  if not (lines.lines() is [line]
      and line.contains(`"level":"warn"`)
      and line.contains("over the 512 bytes")) {
    panic("expected just one warning, but the log has {lines}")
  }
}
