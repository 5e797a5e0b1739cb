// The one task that keeps the station's state. Other tasks reach it through its mailbox.
part answers

import tasks
import server/mailbox
import ./commands { Request }
import ./event_log { log_cancelled, log_close, log_ignored_doubt, log_lapse, log_signal }
import ./pair { Close, DoubtToAll, Message }
import ./replies { spelled_above, spelled_count, spelled_outcome, spelled_page, spelled_status }
import ./station { DoubtToAllEffect, PairLimit, RequestSeconds, Station }

pub shared port Owner = mailbox.Mailbox<Request, Text>

// Answers requests in order of arrival, until it's canceled.
pub fn run(max_pairs: PairLimit, request_secs: RequestSeconds) {
  claim before Station.new(limit, seconds) { limit == max_pairs and seconds == request_secs }
  claim Station.new.calls.size <= 1

  // Each request that's received is answered once, and that answer goes to its caller.
  claim before answer_now(_, asked) {
    last mailbox.receive<Request, Text> returned some((_, request))
      and asked == request
      and after answer_now(_, _) returned _ { mailbox.receive called }
  }

  claim after mailbox.receive<Request, Text>(_) returned some(_) { Owner.reply called }
  claim before Owner.reply(to, reply) {
    last mailbox.receive<Request, Text> returned some((ticket, _))
      and to == ticket
      and last answer_now returned text
      and reply == text
      and after mailbox.receive<Request, Text>(_) returned some(_) { answer_now called }
  }

  // Each answer starts from the station as the one before it, or a lapse since, left it.
  claim before catch_up(held) {
    after answer_now(left, _) returned _ { catch_up called or identical(held, left) }
  }

  claim before catch_up(held) {
    after catch_up(left) returned _ {
      catch_up called
        or Owner.reply called
        or Station.hear_doubt_to_all called
        or identical(held, left)
    }
  }

  var station = Station(max_pairs, request_secs)
  while not tasks.is_canceled() {
    catch_up(edit station)

    // It stops waiting in time for the next lapse, which has to be logged even if nobody asks.
    tasks.limit_waits(station.time_to_next_lapse(), () => {
      while mailbox.receive(Owner) is some((ticket, request)) {
        Owner.reply(ticket, answer_now(edit station, request))
      }
    })
  }

  Owner.close()
}

// Whatever is due lapses first, so neither a reply nor the log ever depends on a timely wakeup.
fn answer_now(edit station: Station, request: Request) -> Text {
  claim answer.calls.size == 1
  claim before catch_up(held) {
    Station.hear_doubt_to_all called or identical(held, old station)
  }

  claim before answer(held, asked) {
    asked == request
      and catch_up.calls.size == 1
      and any catch_up(current) returned _ { identical(held, current) }
  }

  claim any answer(held, _) returned reply { result == reply and identical(station, held) }

  catch_up(edit station)
  answer(edit station, request)
}

// Brings the station up to the present. It reads the clock again after each lapse, since logging a
// great many takes time too.
fn catch_up(edit station: Station) {
  // It goes by elapsed time, and stops only when nothing more is due.
  claim before Station.advance(_, time) { last Clock.monotonic returned now and time == now }
  claim never uses Clock.now except [log_lapse]
  claim last Station.advance(current, _) returned none and identical(station, current)

  // Each lapse logs one line, about its own overtake, before anything else happens.
  claim before log_lapse(logged) {
    last Station.advance returned some(lapsed)
      and logged == lapsed
      and after log_lapse(_) returned _ { Station.advance called }
  }

  claim before Station.advance(_, _) {
    after Station.advance(_, _) returned some(_) { log_lapse called }
  }

  claim never uses Log except [log_lapse]

  while station.advance(Clock.monotonic()) is some(overtake) { log_lapse(overtake) }
}
