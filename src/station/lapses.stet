// Lapses requests, by an index of those that are pending.
part of station

// The `since` and the position of each pair that has a pending request, oldest first.
type Index = sorted.SortedMap<(MonotonicTime, Int), ()>

// Lapses the oldest request whose time is up at `now`, and returns it. The station's own time moves
// to `now` only once there's none left, so call it until it returns none.
pub fn Station.advance(edit self, now: MonotonicTime) -> Overtake? {
  claim if result is some(overtake) {
    (a, b) = (overtake.overtaker, overtake.overtaken)
    (old self).status(a, b) == :requested(overtake)
      and now - (old self).since(a, b) >= @request_time
      and @status(a, b) == :clear
      and @changes_only(old self, a, b)
      and @ended == old @ended + [overtake]
  } else {
    @now == now and identical(@pairs, old @pairs) and @ended == old @ended
  }

  claim @heard == old @heard and @pairs.keys() == (old @pairs).keys()
  claim @roster.doubts == old @roster.doubts

  // However much time passes, it never ends an agreed overtake.
  claim every a: CallSign, b: CallSign {
    if (old self).status(a, b) is :agreed(_) { @status(a, b) == (old self).status(a, b) }
  }

  if @pending.first()?.key is some((since, position))
      and now - since >= @request_time
      and @pairs.value_at(position).status is :requested(overtake) {
    lapsed = copy overtake
    @end_overtake(position)
    return lapsed
  }

  @now = now
  none
}

// Nothing lapses sooner than this, not even a request that's still to come.
pub fn Station.time_to_next_lapse(self) -> Duration {
  claim every _, pair in @pairs {
    if pair.status is :requested(_) { result <= @request_time - (@now - pair.since) }
  }

  oldest = @pending.first()?.key.0 else @now
  @request_time - (@now - oldest)
}

fn pending_since(pair: Pair) -> MonotonicTime? {
  if pair.status is :requested(_) { pair.since } else { none }
}

// Moves one pair's entry, given its `pending_since` from before and after a change.
fn reindex(edit pending: Index, position: Int, before: MonotonicTime?, after: MonotonicTime?) {
  proved require pending.is_valid()
  proved require every time: MonotonicTime { pending.has((time, position)) == (before == time) }
  claim pending.is_valid()
  claim pending.size
    == old pending.size - (if before is none { 0 } else { 1 }) + (if after is none { 0 } else { 1 })

  claim every time: MonotonicTime, at: Int {
    pending.has((time, at))
      == if at == position and (before == time or after == time) {
        after == time
      } else {
        (old pending).has((time, at))
      }
  }

  if before is some(since) { _ = pending.remove((since, position)) }
  if after is some(since) { _ = pending.put((since, position), ()) }
}
