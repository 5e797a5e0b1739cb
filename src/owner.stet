// The one task that keeps the station's state. Other tasks reach it through its mailbox.
import logging
import server/mailbox
import ./pair { Message, Outcome, Status }
import ./protocol { Request, spelled_outcome, spelled_page, spelled_status }
import ./station { PairLimit, Station }

pub shared port Owner = mailbox.Mailbox<Request, Text>

// Answers requests in order of arrival, until it's canceled.
pub fn run(max_pairs: PairLimit) {
  claim before Station.new(limit) { limit == max_pairs }
  claim Station.new.calls.size <= 1

  var station = Station(max_pairs)
  mailbox.serve(Owner, request => {
    claim answer.calls.size == 1
    claim before answer(held, asked) { asked == request and identical(held, old station) }
    claim any answer(held, _) returned reply { result == reply and identical(station, held) }

    answer(edit station, request)
  })
}

fn answer(edit station: Station, request: Request) -> Text {
  // The station hears the request's signal once, and nothing else changes it.
  claim Station.hear.calls.size == if request is :signal(_) { 1 } else { 0 }
  claim before Station.hear(hearer, heard) {
    request == :signal(heard) and identical(hearer, old station)
  }

  claim if request is not :signal(_) { identical(station, old station) }

  // Every signal logs one line, about the outcome that it had and the change that it made.
  claim log_signal.calls.size == if request is :signal(_) { 1 } else { 0 }
  claim never uses Log except [log_signal]
  claim before log_signal(message, outcome, earlier, later) {
    request == :signal(message)
      and earlier == (old station).status(message.from, message.to)
      and any Station.hear(hearer, _) returned given {
        outcome == given and later == hearer.status(message.from, message.to)
      }
  }

  // The reply says what the station now holds.
  claim match request {
    :signal(message) => any Station.hear(hearer, _) returned outcome {
      identical(station, hearer)
        and result
          == spelled_outcome(message.number, outcome)
            + spelled_status(message.from, message.to, station.status(message.from, message.to))
    }
    :pair(a, b) => result == spelled_status(a, b, station.status(a, b))
    :agreed(start) => result == spelled_page(start, station.agreed(start, 16))
  }

  match request {
    :signal(message) => {
      before = station.status(message.from, message.to)
      outcome = station.hear(message)
      status = station.status(message.from, message.to)
      log_signal(message, outcome, before, status)

      // With the status, a vessel that missed the first reply can tell where it stands.
      protocol.outcome_line(message.number, outcome)
        + protocol.status_line(message.from, message.to, status)
    }
    :pair(a, b) => protocol.status_line(a, b, station.status(a, b))
    :agreed(start) => protocol.page_lines(start, station.agreed(start, protocol.page_size))
  }
}

// `before` shows what a doubt cancelled, or what a request replaced.
fn log_signal(message: Message, outcome: Outcome, before: Status, after: Status) {
  claim logging.log.calls.size == 1
  claim never uses Log except [logging.log]

  var fields: List<(LogLine, LogLine)> = [("from", "{message.from}"), ("to", "{message.to}")]
  var numbers: List<(LogLine, Int)> = [("number", message.number)]
  match message.intent {
    :request(side) => fields.append([("signal", "request"), ("side", "{side.name}")])
    :agreement(request) => {
      fields.push(("signal", "agreement"))
      numbers.push(("request", request))
    }
    :doubt => fields.push(("signal", "doubt"))
    :finish(request) => {
      fields.push(("signal", "finish"))
      numbers.push(("request", request))
    }
  }

  if outcome is :ignored(reason) { fields.push(("reason", "{reason.name}")) }
  fields.push(("before", "{protocol.status_text(before)}"))
  fields.push(("after", "{protocol.status_text(after)}"))

  (level, event): (logging.Level, LogLine) = match outcome {
    :accepted => (:info, "accepted")
    :cancelled => (:info, "cancelled")
    :finished => (:info, "finished")
    :ignored(:station_full) => (:warn, "ignored")
    :ignored(_) => (:info, "ignored")
  }

  logging.log(level, event, fields, numbers)
}
