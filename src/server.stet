// Receives datagrams, passes their requests to the owner, and sends back its replies.
import logging
import net
import tasks
import server/mailbox
import ./owner { Owner }
import ./protocol { Caller, Mistake }
import ./station { PairLimit }

// Serves until it's canceled or a socket fails.
pub fn run(vessels: net.Socket, operators: net.Socket, max_pairs: PairLimit) {
  with Owner = mailbox.new() {
    _ = tasks.race(
      () => serve_socket(vessels, :vessel),
      () => serve_socket(operators, :operator),
      () => owner.run(max_pairs),
    )
  }
}

// Takes one datagram at a time, so a flood waits in the socket's buffer and not in our memory.
fn serve_socket(socket: net.Socket, caller: Caller) {
  loop {
    var datagram = List<u8>()
    match Udp.receive(socket, edit datagram, protocol.max_request_size) {
      :ok(_, sender) => {
        reply = answer(caller, datagram) else continue
        _ = Udp.reply(socket, sender, reply)  // A sender that hears nothing asks again.
      }
      :refused | :timed_out => {}
      :closed | :canceled | :malformed => return
    }
  }
}

fn answer(caller: Caller, datagram: [u8]) -> Text? {
  request = try (protocol.parse(datagram) catch mistake { return reject(datagram, mistake) })
  if not protocol.may_ask(caller, request) { return reject(datagram, :wrong_address) }

  // The call has no time limit, so it fails only when the server is stopping.
  mailbox.call(Owner, request) catch _ { return none }
}

fn reject(datagram: [u8], mistake: Mistake) -> Text {
  logging.warn("rejected", [("reason", "{mistake.name}"), ("datagram", "{datagram.utf8_lossy()}")])
  protocol.error_line(mistake)
}
