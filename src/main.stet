// whistles --listen HOST:PORT --operators HOST:PORT [--max-pairs N] [--request-secs N]
//
// A traffic station that hears vessels' whistle signals over UDP, and tracks which overtakes are
// under way.

must only panic explicitly

import cli
import logging
import net
import serving
import tasks
import server/mailbox
import ./event_log
import ./owner
import ./server
import ./station { PairLimit, RequestSeconds }

// The claims on these functions cover every signal and reply, since there's no way around them.
claim never uses station.Station.hear except [owner.answer_signal]
claim never uses event_log.log_signal except [owner.answer_signal]
claim never uses station.Station.hear_doubt_to_all except [owner.answer_doubt_to_all]
claim never uses owner.log_doubt_to_all except [owner.answer_doubt_to_all]
claim never uses event_log.log_cancelled except [owner.log_doubt_to_all]
claim never uses event_log.log_ignored_doubt except [owner.log_doubt_to_all]
claim never uses station.Station.close except [owner.answer_close]
claim never uses event_log.log_close except [owner.answer_close]
claim never uses station.Station.advance except [owner.catch_up]
claim never uses event_log.log_lapse except [owner.catch_up]
claim never uses owner.catch_up except [owner.run]
claim never uses owner.answer_signal except [owner.answer]
claim never uses owner.answer_doubt_to_all except [owner.answer]
claim never uses owner.answer_close except [owner.answer]
claim never uses owner.answer except [owner.answer_now]
claim never uses owner.answer_now except [owner.run]
claim never uses owner.Owner except [server.answer, owner.run]
claim never uses mailbox.call except [server.answer]
claim never uses server.answer except [server.serve_socket]
claim never uses server.serve_socket except [server.run]
claim never uses Udp except [net.listen_udp, server.serve_socket]

// A second station would have forgotten every agreement, and every number that was used.
claim before station.Station.new(_, _) { station.Station.new never called }

data Options is cli.Cli {
  listen: net.Address,                 // where vessels send their signals
  operators: net.Address,              // where operators ask which overtakes are under way
  max_pairs: PairLimit = 1_000_000,    // how many pairs of vessels to keep
  request_secs: RequestSeconds = 120,  // how long a request may stay unanswered
}

fn main() -> u8 {
  options = cli.read<Options>("whistles") catch e { return cli.report(e) }
  with Log = logging.JsonLogger.new() { serve(options) }
}

spec fn was_opened_at(socket: net.Socket, address: net.Address) -> Bool {
  any net.listen_udp(host, port) returned opened {
    opened.id() == socket.id() and host == address.host and port == address.port
  }
}

fn serve(options: Options) -> u8 {
  // Whoever can reach only the vessels' address is never taken for an operator, or the reverse.
  claim before server.run(for_vessels, for_operators, limit, seconds) {
    was_opened_at(for_vessels, options.listen)
      and was_opened_at(for_operators, options.operators)
      and limit == options.max_pairs
      and seconds == options.request_secs
  }

  _serving = serving.begin()
  vessels = net.listen_udp(options.listen.host, options.listen.port)
  operators = net.listen_udp(options.operators.host, options.operators.port)
  Console.line("ready")

  was_told_to_stop = tasks.cancel_when(
    () => {
      server.run(vessels, operators, options.max_pairs, options.request_secs)
      tasks.is_canceled()
    },
    () => { _ = Signal.wait_for_term() },
  )
  if was_told_to_stop { return 0 }

  logging.error("a socket failed")
  1
}
