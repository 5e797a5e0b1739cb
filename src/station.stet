// The state of every pair of vessels that the station has heard from.
import ./pair { CallSign, Message, Outcome, Pair, Status }

// A pair's two call signs, in order.
type PairKey = (CallSign, CallSign)

fn key_of(a: CallSign, b: CallSign) -> PairKey {
  if a < b { (a, b) } else { (b, a) }
}

// A pair is never removed, even once it's clear. Its numbers are what stops a late copy of an old
// request and its agreement from counting again.
pub type Station { max_pairs: Size, pairs: Map<PairKey, Pair> = Map() }

pub fn Station.new(max_pairs: Size) -> Station { Station { max_pairs } }

pub fn Station.status(self, a: CallSign, b: CallSign) -> Status {
  @pairs.get(key_of(a, b))?.status else :clear
}

pub fn Station.hear(edit self, message: Message) -> Outcome {
  key = key_of(message.from, message.to)
  if @pairs.size >= @max_pairs and not @pairs.has(key) { return :ignored(:station_full) }
  @pairs.get_or_insert(key, Pair()).hear(message)
}
