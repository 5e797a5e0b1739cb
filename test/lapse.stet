// Checks that the built server lapses requests by the real clock, with no datagram to wake it.
import net
import tasks
import ./harness { Server, ask_in_batches, check_reply, send }

fn request_all(beacon: net.Socket, count: Int) {
  ask_in_batches(
    count,
    index => send(beacon, "SIGNAL A{index} BEA 1 LLS"),
    index => check_reply(beacon, "accepted 1\nrequested A{index} BEA starboard 1\n"),
  )
}

fn count_lapses(logged: Str) -> Int { logged.count(`"msg":"lapsed"`) }

fn check_each_lapse_is_logged_in_time() {
  server = Server.start(log: :pipe, request_secs: 1)
  log = server.piped_log()
  request_all(server.connect_vessel(), 100)

  // The read fails if the last lapse hasn't been logged two seconds after it was due.
  logged = log.read_until(3s, text => count_lapses(text) >= 100)
  server.stop()
  if count_lapses(logged) != 100 { panic("the log has {count_lapses(logged)} lapses") }
}

fn check_a_full_station_lapses() {
  server = Server.start(log: :default, request_secs: 10)
  request_all(server.connect_vessel(), 1_000_000)
  _ = tasks.sleep(10s)

  desk = server.connect_operator()
  send(desk, "ACTIVE")
  check_reply(desk, "page 0\nend\n")
  server.stop()
}

fn main() {
  check_each_lapse_is_logged_in_time()
  check_a_full_station_lapses()
}
