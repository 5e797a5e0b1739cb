// Checks that the built server lapses requests by the real clock, with no datagram to wake it.
import net
import tasks
import ./harness { Server, check_reply, send }

const batch_size = 50  // The socket's buffer holds this many, so none is lost on loopback.

fn request_all(beacon: net.Socket, count: Int) {
  for start in 0..count by batch_size {
    for index in start..start + batch_size { send(beacon, "SIGNAL A{index} BEA 1 LLS") }
    for index in start..start + batch_size {
      check_reply(beacon, "accepted 1\nrequested A{index} BEA starboard 1\n")
    }
  }
}

fn check_each_lapse_is_logged_in_time() {
  server = Server.start(log: :pipe, request_secs: 1)
  log = Exec.stream(server.process, :error) else panic("the log isn't piped")
  request_all(server.connect_vessel(), 100)

  // A read fails if the last lapse hasn't been logged two seconds after it was due.
  var text = List<u8>()
  tasks.limit_waits(3s, () => {
    while text.utf8_lossy().count(`"msg":"lapsed"`) < 100 {
      text.extend(log.next() else panic("the log ended"))
    }
  })

  server.stop()
}

fn check_a_full_station_lapses() {
  server = Server.start(log: :default, request_secs: 10)
  request_all(server.connect_vessel(), 1_000_000)
  _ = tasks.sleep(10s)

  desk = server.connect_operator()
  send(desk, "ACTIVE")
  check_reply(desk, "page 0\nend\n")
  server.stop()
}

fn main() {
  check_each_lapse_is_logged_in_time()
  check_a_full_station_lapses()
}
