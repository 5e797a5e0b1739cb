// Hears a signal from one vessel to another.
part of station

pub fn Station.hear(edit self, message: Message) -> Outcome {
  // A message that finds the station full changes nothing, and any other is heard.
  claim if result == :ignored(:station_full) {
    identical(self, old self)
  } else {
    @has_heard(old self, message, result)
  }

  spec pair_key = key_of(message.from, message.to)
  claim (result == :ignored(:station_full))
    == (not (old @pairs).has(pair_key) and (old self).is_full_for(message.from, message.to))

  // There's room for `max_pairs` pairs, unless more doubts to all than that have been heard.
  claim if result == :ignored(:station_full) {
    @pairs.size == @max_pairs or @roster.doubts.size > @max_pairs
  }

  // A copy of any earlier message changes nothing, whatever came in between.
  claim every (earlier, _) in old @heard {
    if earlier == message { result == :ignored(:old_number) }
  }

  // A new pair goes at the end of the list, and no other is added.
  claim @pairs.keys()
    == if (old @pairs).has(pair_key) or result == :ignored(:station_full) {
      (old @pairs).keys()
    } else {
      (old @pairs).keys() + [pair_key]
    }

  position = @find_or_add_pair(message.from, message.to) else return :ignored(:station_full)
  @hear_at(position, message)
}

// This is apart from `hear` for the prover's sake. It can show that adding a pair keeps the
// station's claims, and that changing one does, but its search runs out on both in one function.
fn Station.hear_at(edit self, position: Int, message: Message) -> Outcome {
  proved require 0 <= position < @pairs.size
  proved require @pairs.key_at(position) == key_of(message.from, message.to)
  claim @has_heard(old self, message, result) and @pairs.keys() == (old @pairs).keys()

  edit pair = @pairs.value_at(position)
  was_pending_since = pending_since(pair)
  was_active = pair.status is not :clear
  outcome = pair.hear(message, @roster.highest_to_all(message.from))
  if outcome == :accepted { pair.since = @now }
  reindex(edit @pending, position, was_pending_since, pending_since(pair))
  is_active = pair.status is not :clear
  if is_active != was_active {
    @roster.set_active(position, @pairs.key_at(position), is_active)
  }

  @heard = proof_only(@heard + [(message, outcome)])
  outcome
}

// Returns the pair's position. A new one is added, if there's room for it and for its vessels.
fn Station.find_or_add_pair(edit self, a: CallSign, b: CallSign) -> Int? {
  proved require a != b

  spec was_known = (old @pairs).has(key_of(a, b))
  claim (result is none) == (not was_known and (old self).is_full_for(a, b))
  claim if result is none or was_known { identical(self, old self) }
  claim if result is some(at) { 0 <= at < @pairs.size and @pairs.key_at(at) == key_of(a, b) }
  claim if result is not none and not was_known {
    @pairs.keys() == (old @pairs).keys() + [key_of(a, b)]
  }

  claim every x: CallSign, y: CallSign {
    @status(x, y) == (old self).status(x, y) and @since(x, y) == (old self).since(x, y)
  }

  claim @heard == old @heard and @ended == old @ended and @now == old @now
  claim @roster.doubts == old @roster.doubts

  key = key_of(a, b)
  has_room = @pairs.size < @max_pairs and @roster.has_room_for(a) and @roster.has_room_for(b)
  if not has_room { return @pairs.position(key) }

  pair_count = @pairs.size
  position = @pairs.position_or_insert(key, Pair())
  if position == pair_count { @roster.add_pair(key.0, key.1) }
  position
}

// The N of `above N`, as old_numbers.stet explains. A finish has none, since its own number never
// makes it old.
pub fn Station.highest_old(self, message: Message) -> Int? {
  claim (result is none) == (message.intent is :finish(_))

  // With just the numbers up to this one, `hear` would find it old. An old message's pair is known.
  claim if result is some(highest) and @pairs.has(key_of(message.from, message.to)) {
    every number: Number {
      again = Message { ..message, number }
      is_old_by_history(@heard, @roster.doubts, again) == (number <= highest)
    }
  }

  if message.intent is :finish(_) { return none }
  highest_to_all = @roster.highest_to_all(message.from)
  pair = @pairs.get(key_of(message.from, message.to)) else return highest_to_all
  pair.highest_old(message, highest_to_all)
}

// Whether there's no room for these two vessels as a new pair.
spec fn Station.is_full_for(self, a: CallSign, b: CallSign) -> Bool {
  @pairs.size == @max_pairs or not @roster.has_room_for(a) or not @roster.has_room_for(b)
}

// Whether this is what `earlier` becomes when it hears a message that it has room for.
spec fn Station.has_heard(self, earlier: Station, message: Message, outcome: Outcome) -> Bool {
  (from, to) = (message.from, message.to)
  (before, after) = (earlier.status(from, to), @status(from, to))

  // The message is turned away only if it's old, and otherwise does what its signal says.
  has_right_outcome = if is_old_by_history(earlier.heard, earlier.roster.doubts, message) {
    outcome == :ignored(:old_number)
  } else {
    is_carried_out(message, outcome, before, after)
  }

  // Only a request or an agreement that's accepted starts the time again.
  since = if outcome == :accepted { @now } else { earlier.since(from, to) }

  has_right_outcome
    and (outcome is not :ignored(_) or after == before)
    and @since(from, to) == since
    and @changes_only(earlier, from, to)
    and @heard == earlier.heard + [(message, outcome)]
    and @ended == earlier.ended
    and @now == earlier.now
    and @roster.doubts == earlier.roster.doubts
}

spec fn is_carried_out(message: Message, outcome: Outcome, before: Status, after: Status) -> Bool {
  match message.intent {
    :request(side) => outcome == :accepted
      and after == :requested(Overtake {
        overtaker: message.from,
        overtaken: message.to,
        side,
        request: message.number,
      })
    :agreement(request) => match before {
      :requested(overtake) if overtake.overtaken == message.from => {
        if overtake.request == request {
          outcome == :accepted and after == :agreed(overtake)
        } else {
          outcome == :ignored(:other_request)
        }
      }
      else => outcome == :ignored(:no_pending_request)
    }
    :doubt => after == :clear
      and outcome == if before == :clear { :ignored(:nothing_to_cancel) } else { :cancelled }
    :finish(request) => match before {
      :requested(overtake) | :agreed(overtake)
        if overtake.overtaker == message.from and overtake.request <= request =>
          outcome == :finished and after == :clear
      else => outcome == :ignored(:nothing_to_finish)
    }
  }
}
