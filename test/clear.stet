// Checks that the built server answers a doubt to all as fast for a vessel with a great many clear
// pairs as for one in no pair.
import net
import ./harness { Server, ask_in_batches, check_reply, send }

const pair_count = 200_000

fn make_clear_pairs(beacon: net.Socket) {
  ask_in_batches(
    pair_count,
    index => send(beacon, "SIGNAL X V{index + 1} 1 SSSSS"),
    index => check_reply(beacon, "ignored 1 nothing_to_cancel\nclear X V{index + 1}\n"),
  )
}

fn time_doubt(beacon: net.Socket, from: Str, number: Int) -> Duration {
  start = Clock.monotonic()
  send(beacon, "SIGNAL {from} * {number} SSSSS")
  check_reply(beacon, "ignored {number} nothing_to_cancel\nended 0\n")
  Clock.monotonic() - start
}

fn median(times: [Duration]) -> Duration { times.sorted()[times.size / 2] }

// The two take turns, so a busy machine slows them alike.
fn check_doubts_take_no_longer(beacon: net.Socket) {
  var with_pairs = List<Duration>(), without = List<Duration>()
  for number in 2..=2001 {
    with_pairs.push(time_doubt(beacon, "X", number))
    without.push(time_doubt(beacon, "Y", number))
  }

  if median(with_pairs) > 3 * median(without) {
    panic("a doubt took {median(with_pairs)} with clear pairs, and {median(without)} without")
  }
}

fn check_new_overtakes_are_cancelled(beacon: net.Socket) {
  for index in [pair_count, 3] {
    send(beacon, "SIGNAL V{index} X 1 LLS")
    check_reply(beacon, "accepted 1\nrequested V{index} X starboard 1\n")
  }

  send(beacon, "SIGNAL X * 2002 SSSSS")
  check_reply(beacon, "cancelled 2002\nended 2\n")
}

fn main() {
  server = Server.start(log: :default)
  beacon = server.connect_vessel()
  make_clear_pairs(beacon)
  check_doubts_take_no_longer(beacon)
  check_new_overtakes_are_cancelled(beacon)
  server.stop()
}
