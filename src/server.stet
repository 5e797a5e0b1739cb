// Receives datagrams, passes their requests to the owner, and sends back its replies.
import logging
import net
import tasks
import server/mailbox
import ./owner { Owner }
import ./protocol

// Serves until it's canceled or the socket fails.
pub fn run(socket: net.Socket, max_pairs: Size) {
  with Owner = mailbox.new() {
    tasks.cancel_when(() => serve_socket(socket), () => owner.run(max_pairs))
  }
}

// Takes one datagram at a time, so a flood waits in the socket's buffer and not in our memory.
fn serve_socket(socket: net.Socket) {
  loop {
    var datagram = List<u8>()
    match Udp.receive(socket, edit datagram, protocol.max_request_size) {
      :ok(_, sender) => {
        reply = answer(datagram) else continue
        _ = Udp.reply(socket, sender, reply)  // A sender that hears nothing asks again.
      }
      :refused | :timed_out => {}
      :closed | :canceled | :malformed => return
    }
  }
}

fn answer(datagram: [u8]) -> Text? {
  request = protocol.parse(datagram) catch mistake {
    logging.warn("rejected", [
      ("reason", "{mistake.name}"),
      ("datagram", "{datagram.utf8_lossy()}"),
    ])
    return protocol.error_line(mistake)
  }

  // The call has no time limit, so it fails only when the server is stopping.
  mailbox.call(Owner, try request) catch _ { return none }
}
