// The state of every pair of vessels that the station has heard from.
part station/close, station/doubt_to_all, station/lapses, station/pages, station/pages_proof

import sorted
import ./pair {
  CallSign, Close, DoubtToAll, Message, Number, Outcome, Overtake, Pair, Status, outdates,
}
import ./roster { Roster, has_doubted, is_part_of }

// A pair's two call signs, in order.
type PairKey = (CallSign, CallSign)

fn key_of(a: CallSign, b: CallSign) -> PairKey {
  if a < b { (a, b) } else { (b, a) }
}

pub type PairLimit = Int where it >= 1
pub type RequestSeconds = Int where 1 <= it <= 86_400

// Each message and what came of it, apart from those that found the station full.
type History = List<(Message, Outcome)>

// A pair is never removed, even once it's clear. Its numbers are what stops a late copy of an old
// request and its agreement from counting again.
pub type Station {
  max_pairs: PairLimit,
  request_time: Duration,
  now: MonotonicTime = MonotonicTime.distant_past(),  // which only `advance` moves
  pairs: Map<PairKey, Pair> = Map(),
  pending: Index = sorted.SortedMap.new(),
  roster: Roster,
  heard: ProofOnly<History> = proof_only([]),
  ended: ProofOnly<List<Overtake>> = proof_only([]),  // by a close, a lapse or a doubt to all
}
  claim @pairs.size <= @max_pairs
  claim @request_time > 0s

  // No request is pending once its time is up.
  claim every _, pair in @pairs {
    if pair.status is :requested(_) { @now - pair.since < @request_time }
  }

  // The index has each pending request and nothing else, so no run of signals can make it grow.
  claim @pending.is_valid()
  claim @pending.size == @pairs.values().count(pair => pair.status is :requested(_))
  claim every position in 0..@pairs.size {
    pair = @pairs.value_at(position)
    if pair.status is :requested(_) { @pending.has((pair.since, position)) }
  }

  claim every entry in @pending.entries() {
    (since, position) = entry.key
    0 <= position < @pairs.size
      and @pairs.value_at(position).status is :requested(_)
      and @pairs.value_at(position).since == since
  }

  // The roster has the same pairs, in the same places.
  claim @roster.pairs == @pairs.keys() and @roster.max_pairs == @max_pairs

  // A doubt to all looks through only the pairs that it has to cancel.
  claim every position in 0..@pairs.size {
    @roster.is_active(position) == (@pairs.value_at(position).status != :clear)
  }

  // No overtake is agreed unless one vessel asked for that side, and the other agreed to that
  // request.
  claim every key, pair in @pairs {
    match pair.status {
      :clear => true
      :requested(overtake) => is_filed_under(key, overtake) and was_requested(@heard, overtake)
      :agreed(overtake) => is_filed_under(key, overtake)
        and was_requested(@heard, overtake)
        and was_agreed_to(@heard, overtake)
    }
  }

  // No overtake stands once its overtaker has been heard to move on from it, whatever the order.
  claim every _, pair in @pairs {
    if pair.status is :requested(overtake) | :agreed(overtake) {
      not was_withdrawn(@heard, overtake)
    }
  }

  // Nor once its overtaker has sounded a later doubt to all, even before their pair was heard.
  claim every _, pair in @pairs {
    if pair.status is :requested(overtake) | :agreed(overtake) {
      not has_doubted(@roster.doubts, overtake.overtaker, overtake.request + 1)
    }
  }

  // Nor once its overtaker has finished it or a later one, even if the finish arrived first.
  claim every _, pair in @pairs {
    if pair.status is :requested(overtake) | :agreed(overtake) {
      not was_finished(@heard, overtake)
    }
  }

  // An overtake that the station ended never stands again, on either side.
  claim every overtake in @ended { was_requested(@heard, overtake) }
  claim every _, pair in @pairs {
    if pair.status is :requested(overtake) | :agreed(overtake) { not was_ended(@ended, overtake) }
  }

  // The few numbers that a pair and the roster keep say as much as the whole history would.
  claim every message: Message {
    @roster.outdates(message)
      or is_outdated(@heard, message)
        == (@pairs.get(key_of(message.from, message.to)) is some(pair) and not pair.is_new(message))
  }

  claim every (message, _) in @heard { @pairs.has(key_of(message.from, message.to)) }

  // No pair is removed or moved, since an operator may be between two pages of the list.
  claim every method { @keeps_places_of(old self) }

  claim every method {
    @max_pairs == old @max_pairs and @request_time == old @request_time
  }

spec fn Station.keeps_places_of(self, earlier: Station) -> Bool {
  earlier.pairs.keys().is_prefix_of(@pairs.keys())
}

spec fn is_outdated(heard: History, message: Message) -> Bool {
  any (earlier, outcome) in heard { outdates(earlier, outcome, message) }
}

spec fn is_doubted(doubts: [DoubtToAll], message: Message) -> Bool {
  message.intent is not :finish(_) and has_doubted(doubts, message.from, message.number)
}

spec fn is_filed_under(key: PairKey, overtake: Overtake) -> Bool {
  key == key_of(overtake.overtaker, overtake.overtaken)
}

spec fn was_requested(heard: History, overtake: Overtake) -> Bool {
  any (message, _) in heard {
    message.from == overtake.overtaker
      and message.to == overtake.overtaken
      and message.number == overtake.request
      and message.intent == :request(overtake.side)
  }
}

spec fn was_agreed_to(heard: History, overtake: Overtake) -> Bool {
  any (message, _) in heard {
    message.from == overtake.overtaken
      and message.to == overtake.overtaker
      and message.intent == :agreement(overtake.request)
  }
}

// Whether the overtaker followed its request with another or with a doubt, or agreed to be
// overtaken instead.
spec fn was_withdrawn(heard: History, overtake: Overtake) -> Bool {
  any (message, outcome) in heard {
    message.from == overtake.overtaker
      and message.to == overtake.overtaken
      and message.number > overtake.request
      and (message.intent is :request(_) | :doubt
        or (message.intent is :agreement(_) and outcome == :accepted))
  }
}

spec fn was_finished(heard: History, overtake: Overtake) -> Bool {
  any (message, _) in heard {
    message.from == overtake.overtaker
      and message.to == overtake.overtaken
      and message.intent is :finish(request)
      and request >= overtake.request
  }
}

spec fn was_ended(ended: [Overtake], overtake: Overtake) -> Bool {
  any each in ended {
    each.overtaker == overtake.overtaker
      and each.overtaken == overtake.overtaken
      and each.request == overtake.request
  }
}

spec fn Station.since(self, a: CallSign, b: CallSign) -> MonotonicTime {
  @pairs.get(key_of(a, b))?.since else MonotonicTime.distant_past()
}

spec fn Station.changes_only(self, earlier: Station, first: CallSign, second: CallSign) -> Bool {
  every a: CallSign, b: CallSign {
    (a, b) == (first, second)
      or (b, a) == (first, second)
      or (@status(a, b) == earlier.status(a, b) and @since(a, b) == earlier.since(a, b))
  }
}

pub fn Station.new(max_pairs: PairLimit, request_secs: RequestSeconds) -> Station {
  claim result.max_pairs == max_pairs and result.pairs.is_empty() and result.heard == []
  claim result.roster.doubts == []
  claim result.request_time == request_secs * 1s

  Station {
    max_pairs,
    request_time: Duration.from_seconds(request_secs),
    roster: Roster(max_pairs),
  }
}

pub fn Station.status(self, a: CallSign, b: CallSign) -> Status {
  @pairs.get(key_of(a, b))?.status else :clear
}

pub proof fn both_vessels_see_one_status(station: Station, a: CallSign, b: CallSign) {
  claim station.status(a, b) == station.status(b, a)
}

spec fn is_carried_out(message: Message, outcome: Outcome, before: Status, after: Status) -> Bool {
  match message.intent {
    :request(side) => outcome == :accepted
      and after == :requested(Overtake {
        overtaker: message.from,
        overtaken: message.to,
        side,
        request: message.number,
      })
    :agreement(request) => match before {
      :requested(overtake) if overtake.overtaken == message.from => {
        if overtake.request == request {
          outcome == :accepted and after == :agreed(overtake)
        } else {
          outcome == :ignored(:other_request)
        }
      }
      else => outcome == :ignored(:no_pending_request)
    }
    :doubt => after == :clear
      and outcome == if before == :clear { :ignored(:nothing_to_cancel) } else { :cancelled }
    :finish(request) => match before {
      :requested(overtake) | :agreed(overtake)
        if overtake.overtaker == message.from and overtake.request <= request =>
          outcome == :finished and after == :clear
      else => outcome == :ignored(:nothing_to_finish)
    }
  }
}

pub fn Station.hear(edit self, message: Message) -> Outcome {
  spec before = (old self).status(message.from, message.to)
  claim @heard
    == if result == :ignored(:station_full) { old @heard } else { old @heard + [(message, result)] }

  // A copy of any earlier message changes nothing, whatever came in between.
  claim every (earlier, _) in old @heard {
    if earlier == message { result == :ignored(:old_number) }
  }

  claim if result is :ignored(_) { @status(message.from, message.to) == before }

  // A message is turned away only if it's outdated, or if there's no room for a new pair.
  claim (result == :ignored(:old_number))
    == (is_outdated(old @heard, message)
      or (is_doubted(old @roster.doubts, message) and result != :ignored(:station_full)))

  spec is_new_pair = not (old @pairs).has(key_of(message.from, message.to))
  claim (result == :ignored(:station_full))
    == (is_new_pair
      and (old @pairs.size == @max_pairs
        or not (old @roster).has_room_for(message.from)
        or not (old @roster).has_room_for(message.to)))

  // There's room for `max_pairs` pairs, unless more doubts to all than that have been heard.
  claim if result == :ignored(:station_full) {
    @pairs.size == @max_pairs or @roster.doubts.size > @max_pairs
  }

  // Any other message does what its signal says.
  claim if result is not :ignored(:old_number | :station_full) {
    is_carried_out(message, result, before, @status(message.from, message.to))
  }

  // Only a request or an agreement that's accepted starts the time again.
  claim @since(message.from, message.to)
    == if result == :accepted { @now } else { (old self).since(message.from, message.to) }

  // No other pair changes.
  claim @changes_only(old self, message.from, message.to)
  claim @ended == old @ended and @now == old @now and @roster.doubts == old @roster.doubts

  // A new pair goes at the end of the list, and no other is added.
  spec pair_key = key_of(message.from, message.to)
  claim @pairs.keys()
    == if (old @pairs).has(pair_key) or result == :ignored(:station_full) {
      (old @pairs).keys()
    } else {
      (old @pairs).keys() + [pair_key]
    }

  position = @place_pair(message.from, message.to) else return :ignored(:station_full)
  @hear_at(position, message)
}

fn Station.hear_at(edit self, position: Int, message: Message) -> Outcome {
  proved require 0 <= position < @pairs.size
  proved require @pairs.key_at(position) == key_of(message.from, message.to)

  spec before = (old self).status(message.from, message.to)
  claim result != :ignored(:station_full)
  claim (result == :ignored(:old_number))
    == (is_outdated(old @heard, message) or is_doubted(old @roster.doubts, message))
  claim result == :ignored(:old_number)
    or is_carried_out(message, result, before, @status(message.from, message.to))
  claim if result is :ignored(_) { @status(message.from, message.to) == before }
  claim @since(message.from, message.to)
    == if result == :accepted { @now } else { (old self).since(message.from, message.to) }

  claim @changes_only(old self, message.from, message.to) and @pairs.keys() == (old @pairs).keys()
  claim @heard == old @heard + [(message, result)]
  claim @ended == old @ended and @now == old @now and @roster.doubts == old @roster.doubts

  edit pair = @pairs.value_at(position)
  was_pending_since = pending_since(pair)
  was_active = pair.status is not :clear
  outcome: Outcome = if @roster.outdates(message) {
    :ignored(:old_number)
  } else {
    pair.hear(message)
  }

  if outcome == :accepted { pair.since = @now }
  reindex(edit @pending, position, was_pending_since, pending_since(pair))
  is_active = pair.status is not :clear
  if is_active != was_active {
    @roster.set_active(position, @pairs.key_at(position), is_active)
  }

  @heard = proof_only(@heard + [(message, outcome)])
  outcome
}

// A finish has none, since its own number never makes it old.
pub fn Station.highest_old_number(self, message: Message) -> Int? {
  claim (result is none) == (message.intent is :finish(_))

  // With just the numbers up to this one, `hear` would find it old. An old message's pair is known.
  claim if result is some(highest) and @pairs.has(key_of(message.from, message.to)) {
    every number: Number {
      again = Message { ..message, number }
      (is_outdated(@heard, again) or is_doubted(@roster.doubts, again)) == (number <= highest)
    }
  }

  if message.intent is :finish(_) { return none }
  in_pair = @pairs.get(key_of(message.from, message.to))?.highest_old(message) else 0
  max(in_pair, @roster.latest_doubt(message.from))
}

// Returns the pair's position. A new one is added, if there's room for it and for its vessels.
fn Station.place_pair(edit self, a: CallSign, b: CallSign) -> Int? {
  proved require a != b

  spec was_known = (old @pairs).has(key_of(a, b))
  claim (result is none)
    == (not was_known
      and (old @pairs.size == @max_pairs
        or not (old @roster).has_room_for(a)
        or not (old @roster).has_room_for(b)))
  claim if result is none or was_known { identical(self, old self) }
  claim if result is some(at) { 0 <= at < @pairs.size and @pairs.key_at(at) == key_of(a, b) }
  claim if result is not none and not was_known {
    @pairs.keys() == (old @pairs).keys() + [key_of(a, b)]
  }

  claim every x: CallSign, y: CallSign {
    @status(x, y) == (old self).status(x, y) and @since(x, y) == (old self).since(x, y)
  }

  claim @heard == old @heard and @ended == old @ended and @now == old @now
  claim @roster.doubts == old @roster.doubts

  key = key_of(a, b)
  has_room = @pairs.size < @max_pairs and @roster.has_room_for(a) and @roster.has_room_for(b)
  if not has_room { return @pairs.position(key) }

  pair_count = @pairs.size
  position = @pairs.position_or_insert(key, Pair())
  if position == pair_count { @roster.add_pair(key.0, key.1) }
  position
}

fn Station.end_overtake(edit self, position: Int) {
  require 0 <= position < @pairs.size

  edit pair = @pairs.value_at(position)
  :requested(overtake) | :agreed(overtake) = pair.status else return
  @ended = proof_only(@ended + [overtake])
  _ = @pending.remove((pair.since, position))
  pair.end_overtake()
  @roster.set_active(position, @pairs.key_at(position), false)
}
