// Carries out an operator's close.
part of station

pub fn Station.close(edit self, close: Close) -> Outcome {
  // It ends exactly the overtake that's named, and otherwise nothing is remembered.
  spec before = (old self).status(close.overtaker, close.overtaken)
  claim if before is :requested(overtake) | :agreed(overtake)
      and overtake.overtaker == close.overtaker
      and overtake.request == close.request {
    result == :closed
      and @status(close.overtaker, close.overtaken) == :clear
      and @ended == old @ended + [overtake]
  } else {
    result == :ignored(:nothing_to_close) and identical(self, old self)
  }

  claim @changes_only(old self, close.overtaker, close.overtaken)
  claim @heard == old @heard and @now == old @now and @pairs.keys() == (old @pairs).keys()
  claim @roster.doubts == old @roster.doubts

  position = @pairs.position(key_of(close.overtaker, close.overtaken))
    else return :ignored(:nothing_to_close)
  :requested(overtake) | :agreed(overtake) =
    @pairs.value_at(position).status else return :ignored(:nothing_to_close)
  if overtake.overtaker != close.overtaker or overtake.request != close.request {
    return :ignored(:nothing_to_close)
  }

  @end_overtake(position)
  :closed
}
