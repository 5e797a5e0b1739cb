// Hears a signal from one vessel to another.
part of station

pub fn Station.hear(edit self, message: Message) -> Outcome {
  spec before = (old self).status(message.from, message.to)
  claim @heard
    == if result == :ignored(:station_full) { old @heard } else { old @heard + [(message, result)] }

  // A copy of any earlier message changes nothing, whatever came in between.
  claim every (earlier, _) in old @heard {
    if earlier == message { result == :ignored(:old_number) }
  }

  claim if result is :ignored(_) { @status(message.from, message.to) == before }

  // A message is turned away only if it's outdated, or if there's no room for a new pair.
  claim (result == :ignored(:old_number))
    == (is_outdated(old @heard, message)
      or (is_doubted(old @roster.doubts, message) and result != :ignored(:station_full)))

  spec is_new_pair = not (old @pairs).has(key_of(message.from, message.to))
  claim (result == :ignored(:station_full))
    == (is_new_pair
      and (old @pairs.size == @max_pairs
        or not (old @roster).has_room_for(message.from)
        or not (old @roster).has_room_for(message.to)))

  // There's room for `max_pairs` pairs, unless more doubts to all than that have been heard.
  claim if result == :ignored(:station_full) {
    @pairs.size == @max_pairs or @roster.doubts.size > @max_pairs
  }

  // Any other message does what its signal says.
  claim if result is not :ignored(:old_number | :station_full) {
    is_carried_out(message, result, before, @status(message.from, message.to))
  }

  // Only a request or an agreement that's accepted starts the time again.
  claim @since(message.from, message.to)
    == if result == :accepted { @now } else { (old self).since(message.from, message.to) }

  // No other pair changes.
  claim @changes_only(old self, message.from, message.to)
  claim @ended == old @ended and @now == old @now and @roster.doubts == old @roster.doubts

  // A new pair goes at the end of the list, and no other is added.
  spec pair_key = key_of(message.from, message.to)
  claim @pairs.keys()
    == if (old @pairs).has(pair_key) or result == :ignored(:station_full) {
      (old @pairs).keys()
    } else {
      (old @pairs).keys() + [pair_key]
    }

  position = @find_or_add_pair(message.from, message.to) else return :ignored(:station_full)
  @hear_at(position, message)
}

fn Station.hear_at(edit self, position: Int, message: Message) -> Outcome {
  proved require 0 <= position < @pairs.size
  proved require @pairs.key_at(position) == key_of(message.from, message.to)

  spec before = (old self).status(message.from, message.to)
  claim result != :ignored(:station_full)
  claim (result == :ignored(:old_number))
    == (is_outdated(old @heard, message) or is_doubted(old @roster.doubts, message))
  claim result == :ignored(:old_number)
    or is_carried_out(message, result, before, @status(message.from, message.to))
  claim if result is :ignored(_) { @status(message.from, message.to) == before }
  claim @since(message.from, message.to)
    == if result == :accepted { @now } else { (old self).since(message.from, message.to) }

  claim @changes_only(old self, message.from, message.to) and @pairs.keys() == (old @pairs).keys()
  claim @heard == old @heard + [(message, result)]
  claim @ended == old @ended and @now == old @now and @roster.doubts == old @roster.doubts

  edit pair = @pairs.value_at(position)
  was_pending_since = pending_since(pair)
  was_active = pair.status is not :clear
  outcome: Outcome = if @roster.outdates(message) {
    :ignored(:old_number)
  } else {
    pair.hear(message)
  }

  if outcome == :accepted { pair.since = @now }
  reindex(edit @pending, position, was_pending_since, pending_since(pair))
  is_active = pair.status is not :clear
  if is_active != was_active {
    @roster.set_active(position, @pairs.key_at(position), is_active)
  }

  @heard = proof_only(@heard + [(message, outcome)])
  outcome
}

spec fn is_carried_out(message: Message, outcome: Outcome, before: Status, after: Status) -> Bool {
  match message.intent {
    :request(side) => outcome == :accepted
      and after == :requested(Overtake {
        overtaker: message.from,
        overtaken: message.to,
        side,
        request: message.number,
      })
    :agreement(request) => match before {
      :requested(overtake) if overtake.overtaken == message.from => {
        if overtake.request == request {
          outcome == :accepted and after == :agreed(overtake)
        } else {
          outcome == :ignored(:other_request)
        }
      }
      else => outcome == :ignored(:no_pending_request)
    }
    :doubt => after == :clear
      and outcome == if before == :clear { :ignored(:nothing_to_cancel) } else { :cancelled }
    :finish(request) => match before {
      :requested(overtake) | :agreed(overtake)
        if overtake.overtaker == message.from and overtake.request <= request =>
          outcome == :finished and after == :clear
      else => outcome == :ignored(:nothing_to_finish)
    }
  }
}

// Returns the pair's position. A new one is added, if there's room for it and for its vessels.
fn Station.find_or_add_pair(edit self, a: CallSign, b: CallSign) -> Int? {
  proved require a != b

  spec was_known = (old @pairs).has(key_of(a, b))
  claim (result is none)
    == (not was_known
      and (old @pairs.size == @max_pairs
        or not (old @roster).has_room_for(a)
        or not (old @roster).has_room_for(b)))
  claim if result is none or was_known { identical(self, old self) }
  claim if result is some(at) { 0 <= at < @pairs.size and @pairs.key_at(at) == key_of(a, b) }
  claim if result is not none and not was_known {
    @pairs.keys() == (old @pairs).keys() + [key_of(a, b)]
  }

  claim every x: CallSign, y: CallSign {
    @status(x, y) == (old self).status(x, y) and @since(x, y) == (old self).since(x, y)
  }

  claim @heard == old @heard and @ended == old @ended and @now == old @now
  claim @roster.doubts == old @roster.doubts

  key = key_of(a, b)
  has_room = @pairs.size < @max_pairs and @roster.has_room_for(a) and @roster.has_room_for(b)
  if not has_room { return @pairs.position(key) }

  pair_count = @pairs.size
  position = @pairs.position_or_insert(key, Pair())
  if position == pair_count { @roster.add_pair(key.0, key.1) }
  position
}

// A finish has none, since its own number never makes it old.
pub fn Station.highest_old_number(self, message: Message) -> Int? {
  claim (result is none) == (message.intent is :finish(_))

  // With just the numbers up to this one, `hear` would find it old. An old message's pair is known.
  claim if result is some(highest) and @pairs.has(key_of(message.from, message.to)) {
    every number: Number {
      again = Message { ..message, number }
      (is_outdated(@heard, again) or is_doubted(@roster.doubts, again)) == (number <= highest)
    }
  }

  if message.intent is :finish(_) { return none }
  in_pair = @pairs.get(key_of(message.from, message.to))?.highest_old(message) else 0
  max(in_pair, @roster.latest_doubt(message.from))
}
