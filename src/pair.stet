// The rules for one pair of vessels.
import ./whistle { Side }

pub const max_call_sign_size = 16

// Only capitals are allowed, so that a vessel has just one spelling.
pub type CallSign = Text
  where 1 <= it.size <= max_call_sign_size and it.bytes.all(c => c is 'A'..='Z' | '0'..='9')

// The number that a vessel gave to one of its datagrams.
pub type Number = Int where it >= 1

// An agreement's blasts don't say which side, so it names the request that it answers. Otherwise
// one that was held up could bind a later request for the other side. A finish names its sender's
// own request, so that it can't end a later one.
pub type Intent = request(Side) | agreement(request: Number) | doubt | finish(request: Number)

pub data Message { from: CallSign, to: CallSign, number: Number, intent: Intent } where from != to

// A doubt whose TO is `*`.
pub data DoubtToAll { from: CallSign, number: Number }

// An operator's order to end one overtake.
pub data Close { overtaker: CallSign, overtaken: CallSign, request: Number }
  where overtaker != overtaken

pub data Overtake { overtaker: CallSign, overtaken: CallSign, side: Side, request: Number }
pub type Status = clear | requested(Overtake) | agreed(Overtake)

pub type Reason =
  | old_number
  | no_pending_request
  | other_request
  | nothing_to_cancel
  | nothing_to_finish
  | nothing_to_close
  | station_full

pub type Outcome = accepted | cancelled | finished | closed | ignored(Reason)

// The highest numbers that one vessel has sent to the other, or 0 before the first. A finish counts
// as the request that it names, which may not have arrived yet. Its own number doesn't count.
type Numbers {
  latest: Int = 0,
  latest_decision: Int = 0,  // of a request, a doubt or an accepted agreement
  latest_doubt: Int = 0,
  latest_finished: Int = 0,
}
  claim @latest_doubt <= @latest_decision <= @latest
  claim @latest_finished <= @latest_decision

fn Message.counted_number(self) -> Number {
  if @intent is :finish(request) { request } else { @number }
}

fn Numbers.highest_old(self, intent: Intent) -> Int {
  match intent {
    // An ignored agreement replaced nothing, so the request before it still has to count.
    :request(_) => @latest_decision
    :agreement(_) => @latest

    // If its sender's next datagram gets here first, a doubt still has to cancel.
    :doubt => @latest_doubt
    :finish(_) => @latest_finished
  }
}

fn Numbers.is_new(self, message: Message) -> Bool {
  message.counted_number() > @highest_old(message.intent)
}

fn Numbers.record(edit self, message: Message, outcome: Outcome) {
  number = message.counted_number()
  @latest = max(@latest, number)
  if message.intent is not :agreement(_) or outcome == :accepted {
    @latest_decision = max(@latest_decision, number)
  }

  if message.intent is :doubt { @latest_doubt = number }
  if message.intent is :finish(_) { @latest_finished = number }
}

// `first` is for the vessel whose call sign sorts first.
pub type Pair {
  pub readonly status: Status = :clear,
  pub since: MonotonicTime = MonotonicTime.distant_past(),  // when it last accepted a signal
  first: Numbers = Numbers {},
  second: Numbers = Numbers {},
}

pub fn Pair.new() -> Pair { Pair {} }

// Whether hearing `earlier`, with that outcome, makes `message` too old to count.
pub spec fn outdates(earlier: Message, outcome: Outcome, message: Message) -> Bool {
  earlier.from == message.from
    and earlier.to == message.to
    and if earlier.intent is :finish(finished) {
      match message.intent {
        :request(_) | :agreement(_) => message.number <= finished
        :doubt => false
        :finish(request) => request <= finished
      }
    } else {
      earlier.number >= message.number and match message.intent {
        :request(_) => earlier.intent is :request(_) | :doubt or outcome == :accepted
        :agreement(_) => true
        :doubt => earlier.intent is :doubt
        :finish(_) => false
      }
    }
}

pub spec fn Pair.is_new(self, message: Message) -> Bool {
  if message.from < message.to { @first.is_new(message) } else { @second.is_new(message) }
}

// The highest number with which the message would be old here, or for a finish the highest request.
pub fn Pair.highest_old(self, message: Message) -> Int {
  numbers = if message.from < message.to { @first } else { @second }
  numbers.highest_old(message.intent)
}

// Applies a message between this pair's two vessels.
pub fn Pair.hear(edit self, message: Message) -> Outcome {
  claim (result == :ignored(:old_number)) == not (old self).is_new(message)
  claim every other: Message {
    if (other.from, other.to) == (message.from, message.to)
        or (other.to, other.from) == (message.from, message.to) {
      @is_new(other) == ((old self).is_new(other) and not outdates(message, result, other))
    }
  }

  edit numbers = if message.from < message.to { @first } else { @second }
  if not numbers.is_new(message) { return :ignored(:old_number) }

  outcome = @status.apply(message)

  // Even a message that's ignored is recorded, so that a copy of it can't count later.
  numbers.record(message, outcome)
  outcome
}

// The numbers stay, so no copy of the request can bring its overtake back.
pub fn Pair.end_overtake(edit self) {
  claim @status == :clear and @since == old @since
  claim every message: Message { @is_new(message) == (old self).is_new(message) }

  @status = :clear
}

fn Status.apply(edit self, message: Message) -> Outcome {
  match message.intent {
    :request(side) => {
      self = :requested(Overtake {
        overtaker: message.from,
        overtaken: message.to,
        side,
        request: message.number,
      })

      :accepted
    }
    :agreement(request) => {
      :requested(overtake) = self else return :ignored(:no_pending_request)
      if overtake.overtaken != message.from { return :ignored(:no_pending_request) }
      if overtake.request != request { return :ignored(:other_request) }
      self = :agreed(overtake)
      :accepted
    }
    :doubt => {
      if self is :clear { return :ignored(:nothing_to_cancel) }
      self = :clear
      :cancelled
    }
    :finish(request) => {
      if not (self is :requested(overtake) | :agreed(overtake)
          and overtake.overtaker == message.from
          and overtake.request <= request) {
        return :ignored(:nothing_to_finish)
      }

      self = :clear
      :finished
    }
  }
}
