// Receives datagrams, passes their requests to the owner, and sends back its replies.
import logging
import net
import tasks
import server/mailbox
import ./owner { Owner }
import ./commands { Caller, Mistake, Request, begins_with_command, spells, words_of }
import ./replies
import ./station { PairLimit, RequestSeconds }

// Serves until it's canceled or a socket fails.
pub fn run(
  vessels: net.Socket,
  operators: net.Socket,
  max_pairs: PairLimit,
  request_secs: RequestSeconds,
) {
  claim owner.run.calls.size <= 1
  claim before owner.run(limit, seconds) { limit == max_pairs and seconds == request_secs }
  claim before serve_socket(socket, caller) {
    socket.id() == if caller == :vessel { vessels.id() } else { operators.id() }
  }

  with Owner = mailbox.new() {
    _ = tasks.race(
      () => serve_socket(vessels, :vessel),
      () => serve_socket(operators, :operator),
      () => owner.run(max_pairs, request_secs),
    )
  }
}

// Takes one datagram at a time, so a flood waits in the socket's buffer and not in our memory.
fn serve_socket(socket: net.Socket, caller: Caller) {
  // Each datagram that arrives is answered by itself, and the reply goes to its sender.
  claim before Udp.receive(_, buffer, _) { buffer.is_empty() }
  claim after Udp.receive(_, _, _) returned :ok(_, _) { answer called }
  claim after answer(_, _) returned some(_) { Udp.reply called }
  claim before answer(asker, datagram) {
    asker == caller and last Udp.receive(_, received, _) returned :ok(_, _) and received == datagram
  }

  // It's answered only once, even if the reply can't be sent.
  claim before answer(_, _) {
    after answer(_, _) returned _ { Udp.receive called }
  }

  claim before Udp.reply(_, to, bytes) {
    last answer returned some(reply)
      and bytes == reply
      and last Udp.receive returned :ok(_, sender)
      and to == sender
  }

  loop {
    var datagram = List<u8>()
    match Udp.receive(socket, edit datagram, commands.max_request_size) {
      :ok(_, sender) => {
        reply = answer(caller, datagram) else continue
        _ = Udp.reply(socket, sender, reply)  // A sender that hears nothing asks again.
      }
      :refused | :timed_out => {}
      :closed | :canceled | :malformed => return
    }
  }
}

spec fn is_at_right_address(caller: Caller, request: Request) -> Bool {
  match request {
    :signal(_) | :doubt_to_all(_) => caller == :vessel
    :pair(_, _) => true
    :list(_, _) | :close(_) => caller == :operator
  }
}

fn answer(caller: Caller, datagram: [u8]) -> Text? {
  spec words = words_of(datagram)

  // The owner is asked just what the datagram spells, once, and only from the right address.
  claim before mailbox.call<Request, Text>(request: asked) {
    spells(words, asked) and is_at_right_address(caller, asked)
  }

  claim mailbox.call.calls.size <= 1
  claim every request: Request {
    if spells(words, request) and is_at_right_address(caller, request) { mailbox.call called }
  }

  // A reply begins with this datagram's tag, if it has one. The rest is the owner's reply as it is,
  // or else an error.
  spec tag = replies.spelled_tag(words)
  claim every mailbox.call<Request, Text>(_, _, _) returned reply {
    result is some(sent) and sent == tag + reply
  }

  claim if result is some(sent) { mailbox.call returned _ or sent.starts_with(tag + "error ") }

  // A command gets a reply unless the owner has gone, and nothing else gets one.
  claim (result is none) == (not begins_with_command(words) or mailbox.call failed)

  // A bad tag is the one mistake that's named, whatever else is wrong.
  claim if commands.has_bad_tag(words) { result is some(sent) and sent == "error bad_tag\n" }

  // After that and the number of words, so is a bad call sign.
  claim if commands.has_bad_call_sign(words) {
    result is some(sent) and sent == tag + "error bad_call_sign\n"
  }

  // Each mistake logs one line here. Signals and closes are logged by the owner.
  claim logging.warn.calls.size
    == if begins_with_command(words) and mailbox.call never called { 1 } else { 0 }

  claim never uses Log except [logging.warn]

  reply = try untagged_reply(caller, datagram)
  replies.tag_line(commands.parse_tag(datagram)) + reply
}

fn untagged_reply(caller: Caller, datagram: [u8]) -> Text? {
  request = try (commands.parse(datagram) catch mistake { return reject(datagram, mistake) })
  if not commands.may_ask(caller, request) { return reject(datagram, :wrong_address) }

  // The call has no time limit, so it fails only when the server is stopping.
  mailbox.call(Owner, request) catch _ { return none }
}

fn reject(datagram: [u8], mistake: Mistake) -> Text {
  logging.warn("rejected", [("reason", "{mistake.name}"), ("datagram", "{datagram.utf8_lossy()}")])
  replies.error_line(mistake)
}
