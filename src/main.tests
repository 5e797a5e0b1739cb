// These tests run the real main on a simulated network and clock.
import server/scenarios { checkpoint, send_sigterm, udp_connect_to, write_bytes }

with scenarios

fn with_station(scenario: fn()) {
  scenarios.run(main, settings: ["--listen", "127.0.0.1:8090"], () => {
    udp_connect_to("beacon", 8090)
    scenario()
  })
}

// Sends one datagram, and returns the reply, or "" if there's none within a second.
fn send(client: Str, datagram: [u8]) -> Text {
  write_bytes(client, datagram, 1s).bytes().utf8_lossy()
}

test "a pattern is answered with its signal or an error" {
  with_station(() => {
    expect send("beacon", "SIGNAL LLSS\n") == "request port\n"
    expect send("beacon", "SIGNAL LLL\n") == "error unknown_pattern\n"
  })
}

test "a datagram of some other protocol gets no reply" {
  with_station(() => {
    expect send("beacon", "error unknown_pattern\n") == ""
    expect send("beacon", [0, 1, 0xff]) == ""
  })
}

test "a shutdown is prompt and clean" {
  with_station(() => {
    since = checkpoint()
    send_sigterm()
    expect since.exit_codes() == [0] and checkpoint().at - since.at < 1000
  })
}
