// Receives datagrams, and replies to them.
import net
import tasks
import ./whistle

const max_request_size = 512

fn answer(datagram: [u8]) -> Text? {
  ["SIGNAL", pattern] = (try datagram.utf8()).words().list() else return none
  signal = whistle.decode(pattern) catch e { return "error {e.name}\n" }
  match signal {
    :request(side) => "request {side.name}\n"
    :agreement => "agreement\n"
    :doubt => "doubt\n"
  }
}

// Returns true if it was canceled, and false if the socket failed.
pub fn run(socket: net.Socket) -> Bool {
  loop {
    var datagram = List<u8>()
    match Udp.receive(socket, edit datagram, max_request_size) {
      :ok(_, sender) => {
        reply = answer(datagram) else continue
        _ = Udp.reply(socket, sender, reply)  // A sender that hears nothing asks again.
      }
      :refused | :timed_out => {}
      :closed | :canceled | :malformed => return tasks.is_canceled()
    }
  }
}
