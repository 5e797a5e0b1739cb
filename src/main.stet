// whistles --listen HOST:PORT
//
// A traffic station that hears vessels' whistle signals over UDP.

import cli
import io
import net
import serving
import tasks
import ./server

data Options is cli.Cli {
  listen: net.Address,  // where vessels send their signals
}

fn main() -> u8 {
  options = cli.read<Options>("whistles") catch e { return cli.report(e) }
  _serving = serving.begin()
  socket = net.listen_udp(options.listen.host, options.listen.port)
  Console.line("ready")

  was_told_to_stop =
    tasks.cancel_when(() => server.run(socket), () => { _ = Signal.wait_for_term() })
  if was_told_to_stop { 0 } else { io.report(1, "a socket failed") }
}
