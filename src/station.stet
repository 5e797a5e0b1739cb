// The state of every pair of vessels that the station has heard from, and the rules that it always
// keeps. Each way to change or list the pairs is a part of this module, in station/.
part station/signals, station/doubt_to_all, station/close, station/lapses
part station/pages, station/pages_proof, station/history

import sorted
import ./pair {
  CallSign, Close, DoubtToAll, Message, Number, Outcome, Overtake, Pair, Status, has_doubted_to_all,
  is_old_by_history,
}
import ./roster { Roster, is_part_of }

// A pair's two call signs, in order.
type PairKey = (CallSign, CallSign)

fn key_of(a: CallSign, b: CallSign) -> PairKey {
  if a < b { (a, b) } else { (b, a) }
}

pub type PairLimit = Int where it >= 1
pub type RequestSeconds = Int where 1 <= it <= 86_400

// A pair is never removed, even once it's clear. Its numbers are what stops a late copy of an old
// request and its agreement from counting again.
pub type Station {
  max_pairs: PairLimit,
  request_time: Duration,
  now: MonotonicTime = MonotonicTime.distant_past(),  // which only `advance` moves
  pairs: Map<PairKey, Pair> = Map(),
  pending: Index = sorted.SortedMap.new(),
  roster: Roster,
  heard: ProofOnly<History> = proof_only([]),
  ended: ProofOnly<List<Overtake>> = proof_only([]),  // by a close, a lapse or a doubt to all
}
  claim @pairs.size <= @max_pairs
  claim @request_time > 0s

  // No request is pending once its time is up.
  claim every _, pair in @pairs {
    if pair.status is :requested(_) { @now - pair.since < @request_time }
  }

  // The index has each pending request and nothing else, so no run of signals can make it grow.
  claim @pending.is_valid()
  claim @pending.size == @pairs.values().count(pair => pair.status is :requested(_))
  claim every position in 0..@pairs.size {
    pair = @pairs.value_at(position)
    if pair.status is :requested(_) { @pending.has((pair.since, position)) }
  }

  claim every entry in @pending.entries() {
    (since, position) = entry.key
    0 <= position < @pairs.size
      and @pairs.value_at(position).status is :requested(_)
      and @pairs.value_at(position).since == since
  }

  // The roster has the same pairs, in the same positions.
  claim @roster.pairs == @pairs.keys() and @roster.max_pairs == @max_pairs

  // A doubt to all looks through only the pairs that it has to cancel.
  claim every position in 0..@pairs.size {
    @roster.is_active(position) == (@pairs.value_at(position).status != :clear)
  }

  // No overtake is agreed unless one vessel asked for that side, and the other agreed to that
  // request.
  claim every key, pair in @pairs {
    match pair.status {
      :clear => true
      :requested(overtake) => key == pair_of(overtake) and was_requested(@heard, overtake)
      :agreed(overtake) => key == pair_of(overtake)
        and was_requested(@heard, overtake)
        and was_agreed_to(@heard, overtake)
    }
  }

  // No overtake stands once its overtaker has been heard to move on from it, whatever the order.
  claim every _, pair in @pairs {
    if pair.status is :requested(overtake) | :agreed(overtake) {
      not was_withdrawn(@heard, overtake)
    }
  }

  // Nor once its overtaker has sounded a later doubt to all, even before their pair was heard.
  claim every _, pair in @pairs {
    if pair.status is :requested(overtake) | :agreed(overtake) {
      not has_doubted_to_all(@roster.doubts, overtake.overtaker, overtake.request + 1)
    }
  }

  // Nor once its overtaker has finished it or a later one, even if the finish arrived first.
  claim every _, pair in @pairs {
    if pair.status is :requested(overtake) | :agreed(overtake) {
      not was_finished(@heard, overtake)
    }
  }

  // An overtake that the station ended never stands again, on either side.
  claim every overtake in @ended { was_requested(@heard, overtake) }
  claim every _, pair in @pairs {
    if pair.status is :requested(overtake) | :agreed(overtake) { not was_ended(@ended, overtake) }
  }

  // The few numbers that a pair and the roster keep say as much as the whole history would.
  claim every message: Message {
    if @pairs.get(key_of(message.from, message.to)) is some(pair) {
      pair.is_old(message, @roster.highest_to_all(message.from))
        == is_old_by_history(@heard, @roster.doubts, message)
    }
  }

  claim every (message, _) in @heard { @pairs.has(key_of(message.from, message.to)) }

  // No pair is removed or moved, since an operator may be between two pages of the list.
  claim every method { @keeps_positions_of(old self) }

  claim every method {
    @max_pairs == old @max_pairs and @request_time == old @request_time
  }

spec fn pair_of(overtake: Overtake) -> PairKey { key_of(overtake.overtaker, overtake.overtaken) }

// Pairs are numbered from 0, in the order that they were first heard. This is -1 for one that never
// was.
spec fn Station.position_of(self, key: PairKey) -> Int { @pairs.position(key) else -1 }

spec fn Station.keeps_positions_of(self, earlier: Station) -> Bool {
  earlier.pairs.keys().is_prefix_of(@pairs.keys())
}

spec fn Station.since(self, a: CallSign, b: CallSign) -> MonotonicTime {
  @pairs.get(key_of(a, b))?.since else MonotonicTime.distant_past()
}

spec fn Station.changes_only(self, earlier: Station, first: CallSign, second: CallSign) -> Bool {
  every a: CallSign, b: CallSign {
    (a, b) == (first, second)
      or (b, a) == (first, second)
      or (@status(a, b) == earlier.status(a, b) and @since(a, b) == earlier.since(a, b))
  }
}

pub fn Station.new(max_pairs: PairLimit, request_secs: RequestSeconds) -> Station {
  claim result.max_pairs == max_pairs and result.pairs.is_empty() and result.heard == []
  claim result.roster.doubts == []
  claim result.request_time == request_secs * 1s

  Station {
    max_pairs,
    request_time: Duration.from_seconds(request_secs),
    roster: Roster(max_pairs),
  }
}

pub fn Station.status(self, a: CallSign, b: CallSign) -> Status {
  @pairs.get(key_of(a, b))?.status else :clear
}

pub proof fn both_vessels_see_one_status(station: Station, a: CallSign, b: CallSign) {
  claim station.status(a, b) == station.status(b, a)
}

fn Station.end_overtake(edit self, position: Int) {
  require 0 <= position < @pairs.size

  edit pair = @pairs.value_at(position)
  :requested(overtake) | :agreed(overtake) = pair.status else return
  @ended = proof_only(@ended + [overtake])
  _ = @pending.remove((pair.since, position))
  pair.end_overtake()
  @roster.set_active(position, @pairs.key_at(position), false)
}
