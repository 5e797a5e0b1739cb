// Hears a doubt to all.
part of station

// An overtake that a doubt to all ended. `other` is the vessel that didn't send the doubt.
pub data Cancelled { other: CallSign, before: Status }

pub data DoubtToAllEffect { outcome: Outcome, cancelled: List<Cancelled> }

// Whether a doubt to all is old, as old_numbers.stet explains.
spec fn Station.is_old_to_all(self, doubt: DoubtToAll) -> Bool {
  has_doubted_to_all(@roster.doubts, doubt.from, doubt.number) and @roster.has_room_for(doubt.from)
}

pub fn Station.highest_old_to_all(self, from: CallSign) -> Int {
  claim every number: Number {
    @is_old_to_all(DoubtToAll { from, number }) == (number <= result)
  }

  @roster.highest_to_all(from)
}

// Cancels the sender's overtakes, in the order of their pairs.
pub fn Station.hear_doubt_to_all(edit self, doubt: DoubtToAll) -> DoubtToAllEffect {
  // It never changes a pair that its sender isn't part of.
  claim every a: CallSign, b: CallSign {
    is_part_of(doubt.from, (a, b))
      or (@status(a, b) == (old self).status(a, b) and @since(a, b) == (old self).since(a, b))
  }

  // If it's old, it changes nothing.
  spec is_old = result.outcome == :ignored(:old_number)
  claim is_old == (old self).is_old_to_all(doubt)
  claim if is_old { identical(@pairs, old @pairs) }

  // A vessel that's told anything else is clear of everyone.
  claim is_old or every other: CallSign { @status(doubt.from, other) == :clear }

  // The result has each overtake that it ended, once and in the order of the list, and no other.
  claim every other: CallSign {
    @status(doubt.from, other) == (old self).status(doubt.from, other)
      or any each in result.cancelled { each.other == other }
  }

  claim every each in result.cancelled {
    each.before == (old self).status(doubt.from, each.other)
      and each.before is :requested(overtake) | :agreed(overtake)
      and @status(doubt.from, each.other) == :clear
      and @ended.has(overtake)
  }

  claim @are_in_order(doubt.from, result.cancelled)

  claim (result.outcome == :cancelled) == (result.cancelled.size > 0)
  claim result.outcome is :cancelled | :ignored(:old_number | :nothing_to_cancel)

  claim (old @ended).is_prefix_of(@ended)
  claim @roster.doubts == old @roster.doubts + [doubt]
  claim @heard == old @heard and @now == old @now and @pairs.keys() == (old @pairs).keys()

  var effect = DoubtToAllEffect { outcome: :ignored(:old_number), cancelled: [] }
  if doubt.number > @highest_old_to_all(doubt.from) {
    effect.cancelled = @cancel_overtakes(doubt.from)
    effect.outcome = if effect.cancelled.is_empty() {
      :ignored(:nothing_to_cancel)
    } else {
      :cancelled
    }
  }

  // It's remembered even if it cancelled nothing, since an earlier request may still be on its way.
  @roster.record(doubt)
  effect
}

spec fn Station.are_in_order(self, from: CallSign, cancelled: [Cancelled]) -> Bool {
  every i in 0..cancelled.size, j in 0..i {
    @position_of(key_of(from, cancelled[j].other)) < @position_of(key_of(from, cancelled[i].other))
  }
}

fn other_in(key: PairKey, name: CallSign) -> CallSign {
  if key.0 == name { key.1 } else { key.0 }
}

spec fn is_active_for(name: CallSign, key: PairKey, pair: Pair) -> Bool {
  is_part_of(name, key) and pair.status != :clear
}

fn Station.cancel_overtakes(edit self, name: CallSign) -> List<Cancelled> {
  claim @heard == old @heard and @now == old @now and @pairs.keys() == (old @pairs).keys()
  claim @roster.has_same_vessels(old @roster)
  claim every at in 0..@pairs.size {
    earlier = (old @pairs).value_at(at)
    if is_active_for(name, @pairs.key_at(at), earlier) {
      @pairs.value_at(at).status == :clear
        and any each in result { each.other == other_in(@pairs.key_at(at), name) }
    } else {
      @pairs.value_at(at) == earlier
    }
  }

  claim every each in result {
    each.before == (old self).status(name, each.other)
      and each.before is :requested(overtake) | :agreed(overtake)
      and @ended.has(overtake)
  }

  claim (old self).are_in_order(name, result)
  claim (old @ended).is_prefix_of(@ended)

  var cancelled = List<Cancelled>()
  positions = @roster.active_positions(name)
  for done, position in positions {
    invariant @heard == old @heard and @now == old @now and @pairs.keys() == (old @pairs).keys()
    invariant @roster.has_same_vessels(old @roster)
    invariant every at in 0..@pairs.size {
      earlier = (old @pairs).value_at(at)
      if positions[..done].has(at) {
        @pairs.value_at(at).status == :clear
          and any each in cancelled { each.other == other_in(@pairs.key_at(at), name) }
      } else {
        @pairs.value_at(at) == earlier
      }
    }

    invariant every each in cancelled {
      each.before == (old self).status(name, each.other)
        and each.before is :requested(overtake) | :agreed(overtake)
        and @ended.has(overtake)
    }

    invariant every each in cancelled {
      positions[..done].has((old self).position_of(key_of(name, each.other)))
    }

    invariant (old self).are_in_order(name, cancelled)
    invariant (old @ended).is_prefix_of(@ended)

    status = @pairs.value_at(position).status
    cancelled.push(Cancelled { other: other_in(@pairs.key_at(position), name), before: status })
    @end_overtake(position)
  }

  cancelled
}
