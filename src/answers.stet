// What the owner does for each command, and what it replies.
part of owner

fn answer(edit station: Station, request: Request) -> Text {
  // A signal or a close goes to its own function, once, and nothing else changes the station.
  claim answer_signal.calls.size == if request is :signal(_) { 1 } else { 0 }
  claim before answer_signal(held, message) {
    request == :signal(message) and identical(held, old station)
  }

  claim answer_doubt_to_all.calls.size == if request is :doubt_to_all(_) { 1 } else { 0 }
  claim before answer_doubt_to_all(held, doubt) {
    request == :doubt_to_all(doubt) and identical(held, old station)
  }

  claim answer_close.calls.size == if request is :close(_) { 1 } else { 0 }
  claim before answer_close(held, close) {
    request == :close(close) and identical(held, old station)
  }

  claim if request is :pair(_, _) | :list(_, _) { identical(station, old station) }
  claim never uses Log except [answer_signal, answer_doubt_to_all, answer_close]

  // The reply is that function's, or else says what the station holds.
  claim match request {
    :signal(_) => any answer_signal(left, _) returned reply {
      result == reply and identical(station, left)
    }
    :doubt_to_all(_) => any answer_doubt_to_all(left, _) returned reply {
      result == reply and identical(station, left)
    }
    :close(_) => any answer_close(left, _) returned reply {
      result == reply and identical(station, left)
    }
    :pair(a, b) => result == spelled_status(a, b, station.status(a, b))
    :list(:agreed, start) =>
      result == spelled_page(:agreed, start, station.page(:agreed, start, 16))
    :list(:active, start) =>
      result == spelled_page(:active, start, station.page(:active, start, 12))
  }

  match request {
    :signal(message) => answer_signal(edit station, message)
    :doubt_to_all(doubt) => answer_doubt_to_all(edit station, doubt)
    :close(close) => answer_close(edit station, close)
    :pair(a, b) => replies.status_line(a, b, station.status(a, b))
    :list(listing, start) => {
      replies.page_lines(listing, start, station.page(listing, start, replies.page_size(listing)))
    }
  }
}

fn answer_signal(edit station: Station, message: Message) -> Text {
  // The station hears it once.
  claim Station.hear.calls.size == 1
  claim before Station.hear(hearer, heard) { heard == message and identical(hearer, old station) }

  // It logs one line, about the outcome that it had and the change that it made.
  claim log_signal.calls.size == 1
  claim never uses Log except [log_signal]
  claim before log_signal(logged, outcome, earlier, later) {
    logged == message
      and earlier == (old station).status(message.from, message.to)
      and any Station.hear(hearer, _) returned given {
        outcome == given and later == hearer.status(message.from, message.to)
      }
  }

  // Nothing else changes the station, and the reply says what it now holds.
  claim any Station.hear(hearer, _) returned outcome {
    identical(station, hearer)
      and result
        == spelled_outcome(message.number, outcome)
          + spelled_status(message.from, message.to, station.status(message.from, message.to))
          + spelled_above(outcome, station.highest_old(message))
  }

  before = station.status(message.from, message.to)
  outcome = station.hear(message)
  status = station.status(message.from, message.to)
  log_signal(message, outcome, before, status)

  // With the status, a vessel that missed the first reply can tell where it stands.
  replies.outcome_line(message.number, outcome)
    + replies.status_line(message.from, message.to, status)
    + replies.above_line(outcome, () => station.highest_old(message))
}

fn answer_doubt_to_all(edit station: Station, doubt: DoubtToAll) -> Text {
  // The station hears it once.
  claim Station.hear_doubt_to_all.calls.size == 1
  claim before Station.hear_doubt_to_all(hearer, heard) {
    heard == doubt and identical(hearer, old station)
  }

  // It's logged once, with all that came of it.
  claim log_doubt_to_all.calls.size == 1
  claim never uses Log except [log_doubt_to_all]
  claim before log_doubt_to_all(held, logged, effect) {
    logged == doubt
      and any Station.hear_doubt_to_all(hearer, _) returned given {
        effect == given and identical(held, hearer)
      }
  }

  // Nothing else changes the station, and the reply says what came of the doubt.
  claim any log_doubt_to_all(left, _, _) returned _ { identical(station, left) }
  claim any Station.hear_doubt_to_all(_, _) returned effect {
    result
      == spelled_outcome(doubt.number, effect.outcome)
        + spelled_count(effect.cancelled.size)
        + spelled_above(effect.outcome, station.highest_old_to_all(doubt.from))
  }

  effect = station.hear_doubt_to_all(doubt)
  log_doubt_to_all(edit station, doubt, effect)

  replies.outcome_line(doubt.number, effect.outcome)
    + replies.count_line(effect.cancelled.size)
    + replies.above_line(effect.outcome, () => station.highest_old_to_all(doubt.from))
}

// A great many lines take seconds to log, and other pairs' lapses can't wait that long.
fn log_doubt_to_all(edit station: Station, doubt: DoubtToAll, effect: DoubtToAllEffect) {
  // Each overtake that was cancelled logs one line, in order. An ignored doubt logs one too.
  claim log_cancelled.calls.size == effect.cancelled.size
  claim before log_cancelled(logged, cancelled) {
    logged == doubt and effect.cancelled.get(log_cancelled.calls.size) == cancelled
  }

  claim log_ignored_doubt.calls.size == if effect.outcome is :ignored(_) { 1 } else { 0 }
  claim before log_ignored_doubt(logged, reason) {
    logged == doubt and effect.outcome == :ignored(reason)
  }

  claim never uses Log except [log_cancelled, log_ignored_doubt, catch_up]

  // Only lapses change the station, and none waits for more than one line.
  claim catch_up.calls.size == effect.cancelled.size
  claim before log_cancelled(_, _) { catch_up.calls.size == log_cancelled.calls.size }
  claim before catch_up(held) {
    if catch_up never called {
      identical(held, old station)
    } else {
      last catch_up(left) returned _ and identical(held, left)
    }
  }

  claim if catch_up never called {
    identical(station, old station)
  } else {
    last catch_up(left) returned _ and identical(station, left)
  }

  for cancelled in effect.cancelled {
    log_cancelled(doubt, cancelled)
    catch_up(edit station)
  }

  if effect.outcome is :ignored(reason) { log_ignored_doubt(doubt, reason) }
}

fn answer_close(edit station: Station, close: Close) -> Text {
  // The station carries it out once.
  claim Station.close.calls.size == 1
  claim before Station.close(closer, asked) { asked == close and identical(closer, old station) }

  // It logs one line, about the outcome that it had and the change that it made.
  claim log_close.calls.size == 1
  claim never uses Log except [log_close]
  claim before log_close(logged, outcome, earlier, later) {
    logged == close
      and earlier == (old station).status(close.overtaker, close.overtaken)
      and any Station.close(closer, _) returned given {
        outcome == given and later == closer.status(close.overtaker, close.overtaken)
      }
  }

  // Nothing else changes the station, and the reply says what it now holds.
  claim any Station.close(closer, _) returned outcome {
    status = station.status(close.overtaker, close.overtaken)
    identical(station, closer)
      and result
        == spelled_outcome(close.request, outcome)
          + spelled_status(close.overtaker, close.overtaken, status)
  }

  before = station.status(close.overtaker, close.overtaken)
  outcome = station.close(close)
  status = station.status(close.overtaker, close.overtaken)
  log_close(close, outcome, before, status)

  replies.outcome_line(close.request, outcome)
    + replies.status_line(close.overtaker, close.overtaken, status)
}
