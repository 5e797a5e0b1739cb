import ./pair { Intent, Overtake }

fn message(from: CallSign, to: CallSign, number: pair.Number, intent: Intent) -> Message {
  Message { from, to, number, intent }
}

test "datagrams to different vessels may arrive in any order" {
  var station = Station(10, 120)
  expect station.hear(message("ADA", "CYD", 2, :request(:port))) == :accepted
  expect station.hear(message("ADA", "BEA", 1, :request(:port))) == :accepted
  expect station.hear(message("BEA", "ADA", 1, :doubt)) == :cancelled
  expect station.status("ADA", "BEA") == :clear
  expect station.status("CYD", "ADA") is :requested(_)
}

test "a full station takes no new pair, but still hears those that it has" {
  var station = Station(1, 120)
  expect station.hear(message("ADA", "BEA", 1, :request(:port))) == :accepted
  expect station.hear(message("ADA", "CYD", 2, :request(:port))) == :ignored(:station_full)
  expect station.status("ADA", "CYD") == :clear
  expect station.hear(message("BEA", "ADA", 1, :agreement(1))) == :accepted
  expect station.hear(message("BEA", "ADA", 2, :doubt)) == :cancelled
}

fn Station.agree(edit self, overtaker: CallSign, overtaken: CallSign) {
  expect @hear(message(overtaker, overtaken, 1, :request(:port))) == :accepted
  expect @hear(message(overtaken, overtaker, 1, :agreement(1))) == :accepted
}

fn Page.overtakers(self) -> List<Text> { @rows.map(row => row.overtake.overtaker) }

test "a change between two pages doesn't hide or repeat another overtake" {
  var station = Station(10, 120)
  for name in ["D", "C", "B"] { station.agree(name, "Z") }
  first = station.page(:agreed, 0, 2)
  expect first.overtakers() == ["D", "C"] and first.next == 2

  _ = station.hear(message("D", "Z", 2, :doubt))
  station.agree("A", "Z")
  second = station.page(:agreed, 2, 2)
  expect second.overtakers() == ["B", "A"] and second.next is none
  expect station.page(:agreed, 99, 2) == Page { rows: [], next: none }
}

test "a pair keeps its place in the list, whatever it signals between two pages" {
  names: List<CallSign> = ["E", "D", "C", "B"]
  var station = Station(10, 120)
  for name in names { station.agree(name, "Z") }
  first = station.page(:agreed, 0, 2)

  changed = each(names)
  _ = station.hear(message(changed, "Z", 2, each(:request(:starboard), :agreement(1), :doubt)))
  _ = station.hear(message(changed, "Z", 3, :request(:port)))
  _ = station.hear(message("Z", changed, 2, :agreement(3)))

  second = station.page(:agreed, first.next else panic("there's a second page"), 2)
  expect first.overtakers() + second.overtakers() == names
}

test "a page has just the agreed overtakes of its own run of pairs" {
  var station = Station(10, 120)
  for name in ["E", "D", "C", "B", "A"] { station.agree(name, "Z") }
  _ = station.hear(message("D", "Z", 2, :doubt))
  _ = station.hear(message("B", "Z", 2, :request(:port)))

  (start, page_size, overtakers, next): (Size, Size, Str, Size?) = each(
    (0, 1, "E", 2),
    (0, 2, "E C", 4),
    (0, 3, "E C A", none),
    (1, 1, "C", 4),
    (2, 2, "C A", none),
    (3, 1, "A", none),
    (5, 1, "", none),
  )
  page = station.page(:agreed, start, page_size)
  expect page.overtakers().join(" ") == overtakers and page.next == next
}

test "an overtake that's agreed between two pages of active ones is listed once" {
  names: List<CallSign> = ["E", "D", "C", "B"]
  var station = Station(10, 120)
  for name in names { _ = station.hear(message(name, "Z", 1, :request(:port))) }
  first = station.page(:active, 0, 2)

  expect station.hear(message("Z", each(names), 1, :agreement(1))) == :accepted
  second = station.page(:active, first.next else panic("there's a second page"), 2)
  expect first.overtakers() + second.overtakers() == names
}

const origin = MonotonicTime.distant_past()

// Returns the overtakes that lapse.
fn Station.run_until(edit self, time: Duration) -> List<Overtake> {
  var lapsed = List<Overtake>()
  while @advance(origin + time) is some(overtake) { lapsed.push(overtake) }
  lapsed
}

test "a request lapses at the very moment that its time is up, and so do others from that moment" {
  var station = Station(10, 2)
  for name in ["B", "A"] { _ = station.hear(message(name, "Z", 1, :request(:port))) }
  expect station.run_until(2s - 1us) == [] and station.time_to_next_lapse() == 1us
  expect station.run_until(2s).map(overtake => overtake.overtaker) == ["B", "A"]
  expect station.status("A", "Z") == :clear and station.time_to_next_lapse() == 2s
}

test "a pair never has more than one request waiting to lapse" {
  var station = Station(1, 86_400)
  for number in 1..=1000 {
    _ = station.run_until(number * 1ms)
    _ = station.hear(message("ADA", "BEA", number, :request(:port)))
    expect station.pending.size == 1
  }
}

// A slow model, which keeps every datagram and works a status out by looking back through them.

data Delivery { message: Message, counts: Bool, is_accepted_agreement: Bool }

fn model_delivery(earlier: [Delivery], next: Message) -> Delivery {
  counts = not earlier.any(delivery => {
    other = delivery.message
    other.from == next.from and other.to == next.to and match (other.intent, next.intent) {
      (:finish(named), :finish(request)) => request <= named
      (:finish(named), :request(_) | :agreement(_)) => next.number <= named
      (:finish(_), _) | (_, :finish(_)) => false
      (:doubt, _) | (_, :agreement(_)) | (:request(_), :request(_)) => other.number >= next.number
      (:agreement(_), :request(_)) => other.number >= next.number and delivery.is_accepted_agreement
      (_, :doubt) => false
    }
  })

  is_accepted_agreement = counts
    and model_status(earlier, next.from, next.to) is :requested(overtake)
    and overtake.overtaken == next.from
    and next.intent == :agreement(overtake.request)
  Delivery { message: next, counts, is_accepted_agreement }
}

fn model_status(history: [Delivery], a: CallSign, b: CallSign) -> Status {
  var later = List<Message>()
  for _, delivery in reverse history {
    each = delivery.message
    if not [(a, b), (b, a)].has((each.from, each.to)) { continue }
    if not delivery.counts { continue }
    match each.intent {
      :doubt => return :clear
      :agreement(_) | :finish(_) => later.push(each)
      :request(side) => {
        is_finished = later.any(
          other => other.from == each.from
            and other.intent is :finish(named)
            and each.number <= named
        )
        if is_finished { return :clear }

        overtake = Overtake { overtaker: each.from, overtaken: each.to, side, request: each.number }
        is_agreed =
          later.any(reply => reply.from == each.to and reply.intent == :agreement(each.number))
        return if is_agreed { :agreed(overtake) } else { :requested(overtake) }
      }
    }
  }

  :clear
}

// With so few routes and numbers, generated steps often repeat and answer each other.
table Route  | from: Str | to: Str {
  ada_to_bea | "ADA"     | "BEA"
  bea_to_ada | "BEA"     | "ADA"
  cyd_to_ada | "CYD"     | "ADA"
}

type Small = Int where 1 <= it <= 4
type Blasts = starboard | port | agree(Small) | doubt | finish(Small)
data Step { route: Route, number: Small, blasts: Blasts }

fn Step.message(self) -> Message {
  message(@route.from, @route.to, @number, match @blasts {
    :starboard => :request(:starboard)
    :port => :request(:port)
    :agree(request) => :agreement(request)
    :doubt => :doubt
    :finish(request) => :finish(request)
  })
}

fn check_against_model(messages: [Message]) {
  var station = Station(10, 120), history = List<Delivery>()
  for each in messages {
    _ = station.hear(each)
    history.push(model_delivery(history, each))
    for route in Route.all {
      expect station.status(route.from, route.to) == model_status(history, route.from, route.to)
    }
  }
}

test "the station agrees with the model" (steps: List<Step>) {
  check_against_model(steps.map(step => step.message()))
}

fn check_any_five(sent: [Message]) {
  for choice in 0..sent.size.pow(5) {
    check_against_model(List.filled_by(5, at => sent[choice / sent.size.pow(at) % sent.size]))
  }
}

test "the station agrees with the model on any five deliveries from one conversation" {
  check_any_five([
    message("ADA", "BEA", 1, :request(:starboard)),
    message("BEA", "ADA", 1, :agreement(1)),
    message("BEA", "ADA", 2, :doubt),
    message("ADA", "BEA", 2, :request(:port)),
    message("BEA", "ADA", 3, :agreement(2)),
    message("ADA", "BEA", 3, :doubt),
    message("BEA", "ADA", 4, :request(:port)),
    message("ADA", "BEA", 4, :agreement(4)),
  ])
}

test "it does so too for a conversation in which overtakes end" {
  check_any_five([
    message("ADA", "BEA", 1, :request(:starboard)),
    message("BEA", "ADA", 1, :agreement(1)),
    message("ADA", "BEA", 2, :finish(1)),
    message("BEA", "ADA", 2, :request(:port)),
    message("ADA", "BEA", 3, :agreement(2)),
    message("ADA", "BEA", 4, :request(:port)),
    message("ADA", "BEA", 5, :finish(4)),
  ])
}
