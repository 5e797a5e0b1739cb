// Which signals are old, and so get `old_number` and change no pair's status.
//
// The network may copy and reorder datagrams, so each vessel numbers its signals. A signal is old
// if its number is no higher than its `highest_old`, which is the N of `above N`. That's the
// highest number, in any order of arrival, among these signals from the same sender:
//
//   For             Among those to the same vessel                      And among those to all
//   a request       requests, doubts, accepted agreements and finishes  doubts
//   an agreement    every kind                                          doubts
//   a doubt         doubts                                              doubts
//   a finish        finishes                                            none
//   a doubt to all  none                                                doubts
//
// A finish always counts as the request that it names, and never as its own number. A vessel that
// the roster has no room for isn't remembered, so its doubts to all are never old. It's in no pair.
//
// A pair keeps the numbers of the middle column, and the roster keeps the last, which is called
// `highest_to_all` here. The spec functions at the end say the same of the whole history, and the
// station claims that the two agree.
part of pair

// The highest numbers that one vessel has sent to the other, or 0 before the first.
type Numbers {
  highest: Int = 0,
  highest_decision: Int = 0,  // of any signal but an ignored agreement
  highest_doubt: Int = 0,
  highest_finished: Int = 0,
}
  claim @highest_doubt <= @highest_decision <= @highest
  claim @highest_finished <= @highest_decision

fn Message.counted_number(self) -> Number {
  if @intent is :finish(request) { request } else { @number }
}

fn Numbers.record(edit self, message: Message, outcome: Outcome) {
  number = message.counted_number()
  @highest = max(@highest, number)
  if message.intent is not :agreement(_) or outcome == :accepted {
    @highest_decision = max(@highest_decision, number)
  }

  if message.intent is :doubt { @highest_doubt = number }
  if message.intent is :finish(_) { @highest_finished = number }
}

pub fn Pair.highest_old(self, message: Message, highest_to_all: Int) -> Int {
  numbers = if message.from < message.to { @first } else { @second }
  match message.intent {
    // An ignored agreement replaced nothing, so the request before it still has to count.
    :request(_) => max(numbers.highest_decision, highest_to_all)
    :agreement(_) => max(numbers.highest, highest_to_all)

    // If its sender's next datagram gets here first, a doubt still has to cancel.
    :doubt => max(numbers.highest_doubt, highest_to_all)
    :finish(_) => numbers.highest_finished
  }
}

pub fn Pair.is_old(self, message: Message, highest_to_all: Int) -> Bool {
  message.counted_number() <= @highest_old(message, highest_to_all)
}

// The rest is for the claims, and shares nothing with the code above.

pub spec fn is_old_by_history(
  heard: [(Message, Outcome)],
  doubts: [DoubtToAll],
  message: Message,
) -> Bool {
  (any (earlier, outcome) in heard { makes_old(earlier, outcome, message) })
    or (message.intent is not :finish(_)
      and has_doubted_to_all(doubts, message.from, message.number))
}

// Whether hearing `earlier`, with that outcome, makes `message` old.
pub spec fn makes_old(earlier: Message, outcome: Outcome, message: Message) -> Bool {
  earlier.from == message.from
    and earlier.to == message.to
    and if earlier.intent is :finish(finished) {
      match message.intent {
        :request(_) | :agreement(_) => message.number <= finished
        :doubt => false
        :finish(request) => request <= finished
      }
    } else {
      earlier.number >= message.number and match message.intent {
        :request(_) => earlier.intent is :request(_) | :doubt or outcome == :accepted
        :agreement(_) => true
        :doubt => earlier.intent is :doubt
        :finish(_) => false
      }
    }
}

// Whether the vessel has sounded a doubt to all with that number or a higher one.
pub spec fn has_doubted_to_all(doubts: [DoubtToAll], name: CallSign, number: Int) -> Bool {
  any doubt in doubts { doubt.from == name and doubt.number >= number }
}
