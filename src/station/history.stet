// What the claims say about all that the station has heard. None of this runs.
part of station

// Each message and what came of it, apart from those that found the station full.
type History = List<(Message, Outcome)>

spec fn was_requested(heard: History, overtake: Overtake) -> Bool {
  any (message, _) in heard {
    message.from == overtake.overtaker
      and message.to == overtake.overtaken
      and message.number == overtake.request
      and message.intent == :request(overtake.side)
  }
}

spec fn was_agreed_to(heard: History, overtake: Overtake) -> Bool {
  any (message, _) in heard {
    message.from == overtake.overtaken
      and message.to == overtake.overtaker
      and message.intent == :agreement(overtake.request)
  }
}

// Whether the overtaker followed its request with another or with a doubt, or agreed to be
// overtaken instead.
spec fn was_withdrawn(heard: History, overtake: Overtake) -> Bool {
  any (message, outcome) in heard {
    message.from == overtake.overtaker
      and message.to == overtake.overtaken
      and message.number > overtake.request
      and (message.intent is :request(_) | :doubt
        or (message.intent is :agreement(_) and outcome == :accepted))
  }
}

spec fn was_finished(heard: History, overtake: Overtake) -> Bool {
  any (message, _) in heard {
    message.from == overtake.overtaker
      and message.to == overtake.overtaken
      and message.intent is :finish(request)
      and request >= overtake.request
  }
}

spec fn was_ended(ended: [Overtake], overtake: Overtake) -> Bool {
  any each in ended {
    each.overtaker == overtake.overtaker
      and each.overtaken == overtake.overtaken
      and each.request == overtake.request
  }
}
