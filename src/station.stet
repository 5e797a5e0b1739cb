// The state of every pair of vessels that the station has heard from.
import ./pair { CallSign, Message, Outcome, Overtake, Pair, Status }

// A pair's two call signs, in order.
type PairKey = (CallSign, CallSign)

fn key_of(a: CallSign, b: CallSign) -> PairKey {
  if a < b { (a, b) } else { (b, a) }
}

// A pair is never removed, even once it's clear. Its numbers are what stops a late copy of an old
// request and its agreement from counting again.
pub type Station { max_pairs: Size, pairs: Map<PairKey, Pair> = Map() }

pub fn Station.new(max_pairs: Size) -> Station { Station { max_pairs } }

pub fn Station.status(self, a: CallSign, b: CallSign) -> Status {
  @pairs.get(key_of(a, b))?.status else :clear
}

pub fn Station.hear(edit self, message: Message) -> Outcome {
  key = key_of(message.from, message.to)
  if @pairs.size >= @max_pairs and not @pairs.has(key) { return :ignored(:station_full) }
  @pairs.get_or_insert(key, Pair()).hear(message)
}

// `next` is where the following page starts, unless this one is the last.
pub data Page { overtakes: List<Overtake>, next: Size? }

// Lists agreed overtakes, from the pair at position `start`. A pair keeps its position for good, so
// an overtake that stays agreed while the pages are read is on exactly one of them.
pub fn Station.agreed(self, start: Size, page_size: Size) -> Page {
  require page_size > 0

  var overtakes = List<Overtake>()
  for position in start..@pairs.size {
    :agreed(overtake) = @pairs.value_at(position).status else continue
    if overtakes.size == page_size { return Page { overtakes, next: position } }
    overtakes.push(overtake)
  }

  Page { overtakes, next: none }
}
