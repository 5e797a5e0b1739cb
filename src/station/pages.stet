// The operators' lists, a page at a time.
part of station

// An active overtake is one that's pending or agreed.
pub type Listing = agreed | active

// `age` is the time since the request was accepted or, once it's agreed, since the agreement was.
pub data Row { overtake: Overtake, is_agreed: Bool, age: Duration }

// `next` is where the following page starts, unless this one is the last.
pub data Page { rows: List<Row>, next: Size? }

spec fn Page.count_of(self, overtake: Overtake) -> Int {
  @rows.count(row => row.overtake == overtake)
}

spec fn belongs_in(listing: Listing, status: Status, overtake: Overtake) -> Bool {
  status == :agreed(overtake) or (listing == :active and status == :requested(overtake))
}

// Lists overtakes, from the pair at position `start`. A pair keeps its position for good, so an
// overtake that stays on the list while the pages are read is on exactly one of them.
pub fn Station.page(self, listing: Listing, start: Size, page_size: Size) -> Page {
  require page_size > 0

  spec end = result.next else @pairs.size
  claim result.rows.size <= page_size
  claim if result.next is some(next) { start < next < @pairs.size }

  // The page has each overtake that it should from its run of pairs, and nothing else.
  claim every position in start..end {
    status = @pairs.value_at(position).status
    if status is :requested(overtake) | :agreed(overtake)
        and belongs_in(listing, status, overtake) {
      any row in result.rows { row.overtake == overtake }
    }
  }

  claim every row in result.rows {
    status = @status(row.overtake.overtaker, row.overtake.overtaken)
    belongs_in(listing, status, row.overtake)
      and row.is_agreed == (status is :agreed(_))
      and row.age == @now - @since(row.overtake.overtaker, row.overtake.overtaken)
  }

  // No row has a request whose time is up.
  claim every row in result.rows { row.is_agreed or row.age < @request_time }

  // None is there twice, and none is from outside the run.
  claim every row in result.rows {
    result.count_of(row.overtake) == 1 and start <= @position_of(pair_of(row.overtake)) < end
  }

  // They're in the order of their pairs, and only the last page is short.
  claim every i in 1..result.rows.size {
    @position_of(pair_of(result.rows[i - 1].overtake))
      < @position_of(pair_of(result.rows[i].overtake))
  }

  claim if result.next is not none { result.rows.size == page_size }

  var rows = List<Row>()
  for position in start..@pairs.size {
    invariant every row in rows { start <= @position_of(pair_of(row.overtake)) < position }
    invariant every i in 1..rows.size {
      @position_of(pair_of(rows[i - 1].overtake)) < @position_of(pair_of(rows[i].overtake))
    }

    invariant every row in rows { rows.count(each => each.overtake == row.overtake) == 1 }

    pair = @pairs.value_at(position)
    :requested(overtake) | :agreed(overtake) = pair.status else continue
    is_agreed = pair.status is :agreed(_)
    if listing == :agreed and not is_agreed { continue }
    if rows.size == page_size { return Page { rows, next: position } }
    rows.push(Row { overtake, is_agreed, age: @now - pair.since })
  }

  Page { rows, next: none }
}
