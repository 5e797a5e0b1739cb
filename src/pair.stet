// The rules for one pair of vessels.
part old_numbers

import ./whistle { Side }

pub const max_call_sign_size = 16

// Only capitals are allowed, so that a vessel has just one spelling.
pub type CallSign = Text
  where 1 <= it.size <= max_call_sign_size and it.bytes.all(c => c is 'A'..='Z' | '0'..='9')

// The number that a vessel gave to one of its datagrams.
pub type Number = Int where it >= 1

// An agreement's blasts don't say which side, so it names the request that it answers. Otherwise
// one that was held up could bind a later request for the other side. A finish names its sender's
// own request, so that it can't end a later one.
pub type Intent = request(Side) | agreement(request: Number) | doubt | finish(request: Number)

pub data Message { from: CallSign, to: CallSign, number: Number, intent: Intent } where from != to

// A doubt whose TO is `*`.
pub data DoubtToAll { from: CallSign, number: Number }

// An operator's order to end one overtake.
pub data Close { overtaker: CallSign, overtaken: CallSign, request: Number }
  where overtaker != overtaken

pub data Overtake { overtaker: CallSign, overtaken: CallSign, side: Side, request: Number }
pub type Status = clear | requested(Overtake) | agreed(Overtake)

pub type Reason =
  | old_number
  | no_pending_request
  | other_request
  | nothing_to_cancel
  | nothing_to_finish
  | nothing_to_close
  | station_full

pub type Outcome = accepted | cancelled | finished | closed | ignored(Reason)

// `first` is for the vessel whose call sign sorts first.
pub type Pair {
  pub readonly status: Status = :clear,
  pub since: MonotonicTime = MonotonicTime.distant_past(),  // when it last accepted a signal
  first: Numbers = Numbers {},
  second: Numbers = Numbers {},
}

pub fn Pair.new() -> Pair { Pair {} }

// Applies a message between this pair's two vessels. `highest_to_all` is the highest number of its
// sender's doubts to all.
pub fn Pair.hear(edit self, message: Message, highest_to_all: Int = 0) -> Outcome {
  claim (result == :ignored(:old_number)) == (old self).is_old(message, highest_to_all)
  claim every other: Message, other_to_all: Int {
    if ((other.from, other.to) == (message.from, message.to) and other_to_all >= highest_to_all)
        or (other.to, other.from) == (message.from, message.to) {
      @is_old(other, other_to_all)
        == ((old self).is_old(other, other_to_all) or makes_old(message, result, other))
    }
  }

  if @is_old(message, highest_to_all) { return :ignored(:old_number) }

  outcome = @status.apply(message)

  // Even a message that's ignored is recorded, so that a copy of it can't count later.
  edit numbers = if message.from < message.to { @first } else { @second }
  numbers.record(message, outcome)
  outcome
}

// The numbers stay, so no copy of the request can bring its overtake back.
pub fn Pair.end_overtake(edit self) {
  claim @status == :clear and @since == old @since
  claim @first == old @first and @second == old @second

  @status = :clear
}

fn Status.apply(edit self, message: Message) -> Outcome {
  match message.intent {
    :request(side) => {
      self = :requested(Overtake {
        overtaker: message.from,
        overtaken: message.to,
        side,
        request: message.number,
      })

      :accepted
    }
    :agreement(request) => {
      :requested(overtake) = self else return :ignored(:no_pending_request)
      if overtake.overtaken != message.from { return :ignored(:no_pending_request) }
      if overtake.request != request { return :ignored(:other_request) }
      self = :agreed(overtake)
      :accepted
    }
    :doubt => {
      if self is :clear { return :ignored(:nothing_to_cancel) }
      self = :clear
      :cancelled
    }
    :finish(request) => {
      if not (self is :requested(overtake) | :agreed(overtake)
          and overtake.overtaker == message.from
          and overtake.request <= request) {
        return :ignored(:nothing_to_finish)
      }

      self = :clear
      :finished
    }
  }
}
