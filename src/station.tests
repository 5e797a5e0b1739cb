import ./pair { Intent, Overtake }

fn message(from: CallSign, to: CallSign, number: pair.Number, intent: Intent) -> Message {
  Message { from, to, number, intent }
}

test "datagrams to different vessels may arrive in any order" {
  var station = Station(10, 120)
  expect station.hear(message("ADA", "CYD", 2, :request(:port))) == :accepted
  expect station.hear(message("ADA", "BEA", 1, :request(:port))) == :accepted
  expect station.hear(message("BEA", "ADA", 1, :doubt)) == :cancelled
  expect station.status("ADA", "BEA") == :clear
  expect station.status("CYD", "ADA") is :requested(_)
}

test "a full station takes no new pair, but still hears those that it has" {
  var station = Station(1, 120)
  expect station.hear(message("ADA", "BEA", 1, :request(:port))) == :accepted
  expect station.hear(message("ADA", "CYD", 2, :request(:port))) == :ignored(:station_full)
  expect station.status("ADA", "CYD") == :clear
  expect station.hear(message("BEA", "ADA", 1, :agreement(1))) == :accepted
  expect station.hear(message("BEA", "ADA", 2, :doubt)) == :cancelled
}

fn Station.agree(edit self, overtaker: CallSign, overtaken: CallSign) {
  expect @hear(message(overtaker, overtaken, 1, :request(:port))) == :accepted
  expect @hear(message(overtaken, overtaker, 1, :agreement(1))) == :accepted
}

fn Page.overtakers(self) -> List<Text> { @rows.map(row => row.overtake.overtaker) }

const origin = MonotonicTime.distant_past()

// Returns the overtakes that lapse.
fn Station.run_until(edit self, time: Duration) -> List<Overtake> {
  var lapsed = List<Overtake>()
  while @advance(origin + time) is some(overtake) { lapsed.push(overtake) }
  lapsed
}

// A slow model, which keeps every event and works a status out by looking back through them.

const model_request_secs = 2

type Event = signal(Message) | doubt_to_all(DoubtToAll) | close(Close) | second_passes

data Delivery {
  event: Event,
  counts: Bool = true,
  is_accepted_agreement: Bool = false,
  is_to_all: Bool = false,
}

const model_vessels: List<CallSign> = ["ADA", "BEA", "CYD"]

// A doubt to all is a doubt to each other vessel, except that it puts no pair on the list, and
// that only another doubt to all can make it old.
fn model_deliveries(earlier: [Delivery], event: Event) -> List<Delivery> {
  :doubt_to_all(doubt) = event else return [model_delivery(earlier, event)]
  model_vessels.filter(to => to != doubt.from).map(to => Delivery {
    event: signal(doubt.from, to, doubt.number, :doubt),
    counts: not model_is_old(earlier, doubt),
    is_to_all: true,
  })
}

fn model_is_old(earlier: [Delivery], doubt: DoubtToAll) -> Bool {
  earlier.any(delivery => {
    delivery.is_to_all
      and delivery.event is :signal(each)
      and each.from == doubt.from
      and each.number >= doubt.number
  })
}

fn model_delivery(earlier: [Delivery], event: Event) -> Delivery {
  :signal(next) = event else return Delivery { event }
  counts = not earlier.any(delivery => {
    delivery.event is :signal(other)
      and other.from == next.from
      and other.to == next.to
      and match (other.intent, next.intent) {
        (:finish(named), :finish(request)) => request <= named
        (:finish(named), :request(_) | :agreement(_)) => next.number <= named
        (:finish(_), _) | (_, :finish(_)) => false
        (:doubt, _) | (_, :agreement(_)) | (:request(_), :request(_)) => other.number >= next.number
        (:agreement(_), :request(_)) =>
          other.number >= next.number and delivery.is_accepted_agreement
        (_, :doubt) => false
      }
  })

  is_accepted_agreement = counts
    and model_row(earlier, next.from, next.to) is some(row)
    and not row.is_agreed
    and row.overtake.overtaken == next.from
    and next.intent == :agreement(row.overtake.request)
  Delivery { event, counts, is_accepted_agreement }
}

fn model_row(history: [Delivery], a: CallSign, b: CallSign) -> Row? {
  var later = List<Event>(), elapsed = 0s, since_agreement: Duration? = none
  for _, delivery in reverse history {
    later.push(delivery.event)
    if delivery.event is :second_passes { elapsed += 1s }
    :signal(each) = delivery.event else continue
    if not [(a, b), (b, a)].has((each.from, each.to)) { continue }
    if not delivery.counts { continue }
    if delivery.is_accepted_agreement { since_agreement = elapsed }
    if each.intent is :doubt { return none }
    :request(side) = each.intent else continue

    overtake = Overtake { overtaker: each.from, overtaken: each.to, side, request: each.number }
    if later.any(event => model_ends(event, overtake)) { return none }
    if since_agreement is some(age) { return Row { overtake, is_agreed: true, age } }
    if elapsed >= model_request_secs * 1s { return none }
    return Row { overtake, is_agreed: false, age: elapsed }
  }

  none
}

fn model_ends(event: Event, overtake: Overtake) -> Bool {
  match event {
    :signal(each) => (each.from, each.to) == (overtake.overtaker, overtake.overtaken)
      and each.intent is :finish(named)
      and overtake.request <= named
    :close(close) => (close.overtaker, close.overtaken, close.request)
      == (overtake.overtaker, overtake.overtaken, overtake.request)
    :doubt_to_all(_) | :second_passes => false
  }
}

fn model_status(history: [Delivery], a: CallSign, b: CallSign) -> Status {
  row = model_row(history, a, b) else return :clear
  if row.is_agreed { :agreed(row.overtake) } else { :requested(row.overtake) }
}

// The pairs are listed in the order of their first signals.
fn model_rows(history: [Delivery]) -> List<Row> {
  var pairs = List<(CallSign, CallSign)>()
  for delivery in history {
    :signal(each) = delivery.event else continue
    if delivery.is_to_all { continue }
    if not pairs.has((each.to, each.from)) { pairs.push_unique((each.from, each.to)) }
  }

  pairs.filter_map(((a, b)) => model_row(history, a, b))
}

// What a doubt to all cancelled is what it took off the list.
fn model_effect(earlier: [Delivery], doubt: DoubtToAll) -> DoubtToAllEffect {
  left = model_rows(earlier + model_deliveries(earlier, :doubt_to_all(doubt)))
  var cancelled = List<Cancelled>()
  for row in model_rows(earlier) {
    if left.has(row) { continue }
    (a, b) = (row.overtake.overtaker, row.overtake.overtaken)
    cancelled.push(Cancelled {
      other: if a == doubt.from { b } else { a },
      before: model_status(earlier, a, b),
    })
  }

  if cancelled.size > 0 { return DoubtToAllEffect { outcome: :cancelled, cancelled } }
  is_old = model_is_old(earlier, doubt)
  DoubtToAllEffect {
    outcome: :ignored(if is_old { :old_number } else { :nothing_to_cancel }),
    cancelled,
  }
}

// With so few routes and numbers, generated steps often repeat and answer each other.
table Route  | from: Str | to: Str {
  ada_to_bea | "ADA"     | "BEA"
  bea_to_ada | "BEA"     | "ADA"
  cyd_to_ada | "CYD"     | "ADA"
}

type Small = Int where 1 <= it <= 4
type Blasts = starboard | port | agree(Small) | doubt | finish(Small)
type Step = signal(Route, Small, Blasts) | doubt_to_all(Route, Small) | close(Route, Small) | wait

fn Step.event(self) -> Event {
  match self {
    :signal(route, number, blasts) => signal(route.from, route.to, number, match blasts {
      :starboard => :request(:starboard)
      :port => :request(:port)
      :agree(request) => :agreement(request)
      :doubt => :doubt
      :finish(request) => :finish(request)
    })
    :doubt_to_all(route, number) => doubt_to_all(route.from, number)
    :close(route, request) => :close(Close { overtaker: route.from, overtaken: route.to, request })
    :wait => :second_passes
  }
}

fn signal(from: CallSign, to: CallSign, number: pair.Number, intent: Intent) -> Event {
  :signal(message(from, to, number, intent))
}

fn doubt_to_all(from: CallSign, number: pair.Number) -> Event {
  :doubt_to_all(DoubtToAll { from, number })
}

fn check_against_model(events: [Event]) {
  var station = Station(10, model_request_secs), history = List<Delivery>(), elapsed = 0s
  for event in events {
    match event {
      :signal(each) => _ = station.hear(each)
      :doubt_to_all(doubt) =>
        expect station.hear_doubt_to_all(doubt) == model_effect(history, doubt)
      :close(close) => _ = station.close(close)
      :second_passes => {
        elapsed += 1s
        _ = station.run_until(elapsed)
      }
    }

    history.append(model_deliveries(history, event))
    for route in Route.all {
      expect station.status(route.from, route.to) == model_status(history, route.from, route.to)
    }

    rows = model_rows(history)
    expect station.page(:active, 0, 12).rows == rows

    // A doubt to all has no clear pair to look through, however the pair became clear.
    for name in model_vessels {
      expect station.roster.active_positions(name).size
        == rows.count(row => row.overtake.overtaker == name or row.overtake.overtaken == name)
    }
  }
}

test "the station agrees with the model" (steps: List<Step>) {
  check_against_model(steps.map(step => step.event()))
}

fn check_any_five(sent: [Event]) {
  for choice in 0..sent.size.pow(5) {
    check_against_model(List.filled_by(5, at => sent[choice / sent.size.pow(at) % sent.size]))
  }
}

test "the station agrees with the model on any five deliveries from one conversation" {
  check_any_five([
    signal("ADA", "BEA", 1, :request(:starboard)),
    signal("BEA", "ADA", 1, :agreement(1)),
    signal("BEA", "ADA", 2, :doubt),
    signal("ADA", "BEA", 2, :request(:port)),
    signal("BEA", "ADA", 3, :agreement(2)),
    signal("ADA", "BEA", 3, :doubt),
    signal("BEA", "ADA", 4, :request(:port)),
    signal("ADA", "BEA", 4, :agreement(4)),
  ])
}

test "it does so too for a conversation in which overtakes are finished" {
  check_any_five([
    signal("ADA", "BEA", 1, :request(:starboard)),
    signal("BEA", "ADA", 1, :agreement(1)),
    signal("ADA", "BEA", 2, :finish(1)),
    signal("BEA", "ADA", 2, :request(:port)),
    signal("ADA", "BEA", 3, :agreement(2)),
    signal("ADA", "BEA", 4, :request(:port)),
    signal("ADA", "BEA", 5, :finish(4)),
  ])
}

test "it does so too while time passes and an operator closes" {
  check_any_five([
    signal("ADA", "BEA", 1, :request(:starboard)),
    signal("BEA", "ADA", 1, :agreement(1)),
    signal("ADA", "BEA", 2, :request(:port)),
    signal("BEA", "ADA", 2, :request(:port)),
    signal("CYD", "ADA", 1, :request(:port)),
    :close(Close { overtaker: "ADA", overtaken: "BEA", request: 1 }),
    :second_passes,
  ])
}

test "it does so too for a conversation with doubts to all" {
  check_any_five([
    signal("ADA", "BEA", 1, :request(:starboard)),
    signal("BEA", "ADA", 1, :agreement(1)),
    signal("CYD", "ADA", 1, :request(:port)),
    doubt_to_all("ADA", 2),
    signal("ADA", "BEA", 3, :doubt),
    signal("ADA", "BEA", 4, :request(:port)),
    doubt_to_all("ADA", 5),
    doubt_to_all("BEA", 2),
  ])
}
