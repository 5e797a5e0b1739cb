// Writes the log's line for each signal, close and lapse. README.md describes them.
import logging
import ./pair { Close, DoubtToAll, Message, Outcome, Overtake, Reason, Status }
import ./replies { status_text }
import ./station { Cancelled }

pub fn log_signal(message: Message, outcome: Outcome, before: Status, after: Status) {
  claim logging.log.calls.size == 1
  claim never uses Log except [logging.log]

  var fields = fields_of([("from", "{message.from}"), ("to", "{message.to}")])
  var numbers: List<(LogLine, Int)> = [("number", message.number)]
  match message.intent {
    :request(side) => fields.append([("signal", "request"), ("side", "{side.name}")])
    :agreement(request) => {
      fields.push(("signal", "agreement"))
      numbers.push(("request", request))
    }
    :doubt => fields.push(("signal", "doubt"))
    :finish(request) => {
      fields.push(("signal", "finish"))
      numbers.push(("request", request))
    }
  }

  write_line(:outcome(outcome), Change { before, after }, fields, numbers)
}

pub fn log_cancelled(doubt: DoubtToAll, cancelled: Cancelled) {
  claim logging.log.calls.size == 1
  claim never uses Log except [logging.log]

  write_line(
    :outcome(:cancelled),
    Change { before: cancelled.before, after: :clear },
    fields: fields_of([
      ("from", "{doubt.from}"),
      ("to", "{cancelled.other}"),
      ("signal", "doubt_to_all"),
    ]),
    numbers: [("number", doubt.number)],
  )
}

// It's about no one pair, so it has no `before` or `after`.
pub fn log_ignored_doubt(doubt: DoubtToAll, reason: Reason) {
  claim logging.log.calls.size == 1
  claim never uses Log except [logging.log]

  write_line(
    :outcome(:ignored(reason)),
    change: none,
    fields: fields_of([("from", "{doubt.from}"), ("to", "*"), ("signal", "doubt_to_all")]),
    numbers: [("number", doubt.number)],
  )
}

pub fn log_close(close: Close, outcome: Outcome, before: Status, after: Status) {
  claim logging.log.calls.size == 1
  claim never uses Log except [logging.log]

  write_line(
    :outcome(outcome),
    Change { before, after },
    fields: fields_of([("overtaker", "{close.overtaker}"), ("overtaken", "{close.overtaken}")]),
    numbers: [("request", close.request)],
  )
}

pub fn log_lapse(overtake: Overtake) {
  claim logging.log.calls.size == 1
  claim never uses Log except [logging.log]

  write_line(
    :lapse,
    Change { before: :requested(overtake), after: :clear },
    fields: fields_of([
      ("overtaker", "{overtake.overtaker}"),
      ("overtaken", "{overtake.overtaken}"),
    ]),
    numbers: [("request", overtake.request)],
  )
}

type Field = (LogLine, LogLine)

const max_fields = 7

// Leaves room for the rest of the line, since growing the list makes a lapse measurably slower.
fn fields_of<n>(take first: [Field; n]) -> List<Field> {
  var fields = List<Field>()
  fields.reserve(max_fields)
  for field in take first { fields.push(field) }
  fields
}

type Event = outcome(Outcome) | lapse

// `before` shows what was ended, or what a request replaced.
data Change { before: read Status, after: read Status }

// `fields` and `numbers` say what the line is about, and this adds what came of it.
fn write_line(event: Event, change: Change?, take fields: List<Field>, numbers: [(LogLine, Int)]) {
  if event is :outcome(:ignored(reason)) { fields.push(("reason", "{reason.name}")) }
  if change is some(Change { before, after }) {
    fields.push(("before", "{status_text(before)}"))
    fields.push(("after", "{status_text(after)}"))
  }

  (level, message): (logging.Level, LogLine) = match event {
    :outcome(:accepted) => (:info, "accepted")
    :outcome(:cancelled) => (:info, "cancelled")
    :outcome(:finished) => (:info, "finished")
    :outcome(:closed) => (:info, "closed")
    :outcome(:ignored(:station_full)) => (:warn, "ignored")
    :outcome(:ignored(_)) => (:info, "ignored")
    :lapse => (:info, "lapsed")
  }

  logging.log(level, message, fields, numbers)
}
