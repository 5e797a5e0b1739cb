// The one task that keeps the station's state. Other tasks reach it through its mailbox.
import server/mailbox
import ./protocol { Request }
import ./station { Station }

pub shared port Owner = mailbox.Mailbox<Request, Text>

// Answers requests in order of arrival, until it's canceled.
pub fn run(max_pairs: Size) {
  var station = Station(max_pairs)
  mailbox.serve(Owner, request => answer(edit station, request))
}

fn answer(edit station: Station, request: Request) -> Text {
  match request {
    :signal(message) => {
      outcome = station.hear(message)

      // With the status, a vessel that missed the first reply can tell where it stands.
      status = station.status(message.from, message.to)
      protocol.outcome_line(message.number, outcome)
        + protocol.status_line(message.from, message.to, status)
    }
    :pair(a, b) => protocol.status_line(a, b, station.status(a, b))
  }
}
