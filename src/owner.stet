// The one task that keeps the station's state. Other tasks reach it through its mailbox.
import tasks
import server/mailbox
import ./commands { Request }
import ./event_log { log_cancelled, log_close, log_ignored_doubt, log_lapse, log_signal }
import ./pair { Close, DoubtToAll, Message }
import ./replies { spelled_above, spelled_count, spelled_outcome, spelled_page, spelled_status }
import ./station { PairLimit, RequestSeconds, Station, DoubtToAllEffect }

pub shared port Owner = mailbox.Mailbox<Request, Text>

// Answers requests in order of arrival, until it's canceled.
pub fn run(max_pairs: PairLimit, request_secs: RequestSeconds) {
  claim before Station.new(limit, seconds) { limit == max_pairs and seconds == request_secs }
  claim Station.new.calls.size <= 1

  // Each request that's received is answered once, and that answer goes to its caller.
  claim before answer_now(_, asked) {
    last mailbox.receive<Request, Text> returned some((_, request))
      and asked == request
      and after answer_now(_, _) returned _ { mailbox.receive called }
  }

  claim after mailbox.receive<Request, Text>(_) returned some(_) { Owner.reply called }
  claim before Owner.reply(to, reply) {
    last mailbox.receive<Request, Text> returned some((ticket, _))
      and to == ticket
      and last answer_now returned text
      and reply == text
      and after mailbox.receive<Request, Text>(_) returned some(_) { answer_now called }
  }

  // Each answer starts from the station as the one before it, or a lapse since, left it.
  claim before catch_up(held) {
    after answer_now(left, _) returned _ { catch_up called or identical(held, left) }
  }

  claim before catch_up(held) {
    after catch_up(left) returned _ {
      catch_up called
        or Owner.reply called
        or Station.hear_doubt_to_all called
        or identical(held, left)
    }
  }

  var station = Station(max_pairs, request_secs)
  while not tasks.is_canceled() {
    catch_up(edit station)

    // It stops waiting in time for the next lapse, which has to be logged even if nobody asks.
    tasks.limit_waits(station.time_to_next_lapse(), () => {
      while mailbox.receive(Owner) is some((ticket, request)) {
        Owner.reply(ticket, answer_now(edit station, request))
      }
    })
  }

  Owner.close()
}

// Whatever is due lapses first, so neither a reply nor the log ever depends on a timely wakeup.
fn answer_now(edit station: Station, request: Request) -> Text {
  claim answer.calls.size == 1
  claim before catch_up(held) {
    Station.hear_doubt_to_all called or identical(held, old station)
  }

  claim before answer(held, asked) {
    asked == request
      and catch_up.calls.size == 1
      and any catch_up(current) returned _ { identical(held, current) }
  }

  claim any answer(held, _) returned reply { result == reply and identical(station, held) }

  catch_up(edit station)
  answer(edit station, request)
}

// Brings the station up to the present. It reads the clock again after each lapse, since logging a
// great many takes time too.
fn catch_up(edit station: Station) {
  // It goes by elapsed time, and stops only when nothing more is due.
  claim before Station.advance(_, time) { last Clock.monotonic returned now and time == now }
  claim never uses Clock.now except [log_lapse]
  claim last Station.advance(current, _) returned none and identical(station, current)

  // Each lapse logs one line, about its own overtake, before anything else happens.
  claim before log_lapse(logged) {
    last Station.advance returned some(lapsed)
      and logged == lapsed
      and after log_lapse(_) returned _ { Station.advance called }
  }

  claim before Station.advance(_, _) {
    after Station.advance(_, _) returned some(_) { log_lapse called }
  }

  claim never uses Log except [log_lapse]

  while station.advance(Clock.monotonic()) is some(overtake) { log_lapse(overtake) }
}

fn answer(edit station: Station, request: Request) -> Text {
  // The station hears the request's signal or close once, and nothing else changes it.
  claim Station.hear.calls.size == if request is :signal(_) { 1 } else { 0 }
  claim before Station.hear(hearer, heard) {
    request == :signal(heard) and identical(hearer, old station)
  }

  claim Station.close.calls.size == if request is :close(_) { 1 } else { 0 }
  claim before Station.close(closer, close) {
    request == :close(close) and identical(closer, old station)
  }

  claim Station.hear_doubt_to_all.calls.size == if request is :doubt_to_all(_) { 1 } else { 0 }
  claim before Station.hear_doubt_to_all(hearer, doubt) {
    request == :doubt_to_all(doubt) and identical(hearer, old station)
  }

  claim if request is :pair(_, _) | :list(_, _) { identical(station, old station) }

  // Every signal logs one line, about the outcome that it had and the change that it made.
  claim log_signal.calls.size == if request is :signal(_) { 1 } else { 0 }
  claim never uses Log except [log_signal, log_doubt_to_all, log_close]
  claim before log_signal(message, outcome, earlier, later) {
    request == :signal(message)
      and earlier == (old station).status(message.from, message.to)
      and any Station.hear(hearer, _) returned given {
        outcome == given and later == hearer.status(message.from, message.to)
      }
  }

  // So does every close.
  claim log_close.calls.size == if request is :close(_) { 1 } else { 0 }
  claim before log_close(close, outcome, earlier, later) {
    request == :close(close)
      and earlier == (old station).status(close.overtaker, close.overtaken)
      and any Station.close(closer, _) returned given {
        outcome == given and later == closer.status(close.overtaker, close.overtaken)
      }
  }

  // A doubt to all is logged once too, with all that came of it.
  claim log_doubt_to_all.calls.size == if request is :doubt_to_all(_) { 1 } else { 0 }
  claim before log_doubt_to_all(held, doubt, effect) {
    request == :doubt_to_all(doubt)
      and any Station.hear_doubt_to_all(hearer, _) returned given {
        effect == given and identical(held, hearer)
      }
  }

  // The reply says what the station now holds.
  claim match request {
    :signal(message) => any Station.hear(hearer, _) returned outcome {
      identical(station, hearer)
        and result
          == spelled_outcome(message.number, outcome)
            + spelled_status(message.from, message.to, station.status(message.from, message.to))
            + spelled_above(outcome, station.highest_old(message))
    }
    :doubt_to_all(doubt) => any Station.hear_doubt_to_all(_, _) returned effect {
      (any log_doubt_to_all(left, _, _) returned _ { identical(station, left) })
        and result
          == spelled_outcome(doubt.number, effect.outcome)
            + spelled_count(effect.cancelled.size)
            + spelled_above(effect.outcome, station.highest_old_to_all(doubt.from))
    }
    :pair(a, b) => result == spelled_status(a, b, station.status(a, b))
    :list(:agreed, start) =>
      result == spelled_page(:agreed, start, station.page(:agreed, start, 16))
    :list(:active, start) =>
      result == spelled_page(:active, start, station.page(:active, start, 12))
    :close(close) => any Station.close(closer, _) returned outcome {
      status = station.status(close.overtaker, close.overtaken)
      identical(station, closer)
        and result
          == spelled_outcome(close.request, outcome)
            + spelled_status(close.overtaker, close.overtaken, status)
    }
  }

  match request {
    :signal(message) => {
      before = station.status(message.from, message.to)
      outcome = station.hear(message)
      status = station.status(message.from, message.to)
      log_signal(message, outcome, before, status)

      // With the status, a vessel that missed the first reply can tell where it stands.
      var reply = replies.outcome_line(message.number, outcome)
        + replies.status_line(message.from, message.to, status)
      if outcome == :ignored(:old_number) and station.highest_old(message) is some(number) {
        reply.add(replies.above_line(number))
      }

      reply
    }
    :doubt_to_all(doubt) => {
      effect = station.hear_doubt_to_all(doubt)
      log_doubt_to_all(edit station, doubt, effect)
      var reply = replies.outcome_line(doubt.number, effect.outcome)
        + replies.count_line(effect.cancelled.size)
      if effect.outcome == :ignored(:old_number) {
        reply.add(replies.above_line(station.highest_old_to_all(doubt.from)))
      }

      reply
    }
    :pair(a, b) => replies.status_line(a, b, station.status(a, b))
    :list(listing, start) => {
      replies.page_lines(listing, start, station.page(listing, start, replies.page_size(listing)))
    }
    :close(close) => {
      before = station.status(close.overtaker, close.overtaken)
      outcome = station.close(close)
      status = station.status(close.overtaker, close.overtaken)
      log_close(close, outcome, before, status)

      replies.outcome_line(close.request, outcome)
        + replies.status_line(close.overtaker, close.overtaken, status)
    }
  }
}

// A great many lines take seconds to log, and other pairs' lapses can't wait that long.
fn log_doubt_to_all(edit station: Station, doubt: DoubtToAll, effect: DoubtToAllEffect) {
  // Each overtake that was cancelled logs one line, in order. An ignored doubt logs one too.
  claim log_cancelled.calls.size == effect.cancelled.size
  claim before log_cancelled(logged, cancelled) {
    logged == doubt and effect.cancelled.get(log_cancelled.calls.size) == cancelled
  }

  claim log_ignored_doubt.calls.size == if effect.outcome is :ignored(_) { 1 } else { 0 }
  claim before log_ignored_doubt(logged, reason) {
    logged == doubt and effect.outcome == :ignored(reason)
  }

  claim never uses Log except [log_cancelled, log_ignored_doubt, catch_up]

  // Only lapses change the station, and none waits for more than one line.
  claim catch_up.calls.size == effect.cancelled.size
  claim before log_cancelled(_, _) { catch_up.calls.size == log_cancelled.calls.size }
  claim before catch_up(held) {
    if catch_up never called {
      identical(held, old station)
    } else {
      last catch_up(left) returned _ and identical(held, left)
    }
  }

  claim if catch_up never called {
    identical(station, old station)
  } else {
    last catch_up(left) returned _ and identical(station, left)
  }

  for cancelled in effect.cancelled {
    log_cancelled(doubt, cancelled)
    catch_up(edit station)
  }

  if effect.outcome is :ignored(reason) { log_ignored_doubt(doubt, reason) }
}
