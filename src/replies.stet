// Writes the replies. README.md describes them.
import ./commands { Mistake, Tag, is_tag, spells_number, tag_in }
import ./pair { CallSign, Number, Outcome, Overtake, Status }
import ./station { Listing, Page, Row }

// This many of the longest lines fit in 1,200 bytes with the longest tag, and a network carries
// that in one piece.
pub table page_size(listing: Listing) -> Size {
  :agreed => 16
  :active => 12
}

pub fn tag_line(tag: Tag?) -> Text {
  if tag is some(word) { "tag {word}\n" } else { "" }
}

pub fn error_line(mistake: Mistake) -> Text { "error {mistake.name}\n" }

pub fn outcome_line(number: Number, outcome: Outcome) -> Text {
  claim result == spelled_outcome(number, outcome)

  match outcome {
    :accepted => "accepted {number}\n"
    :cancelled => "cancelled {number}\n"
    :finished => "finished {number}\n"
    :closed => "closed {number}\n"
    :ignored(reason) => "ignored {number} {reason.name}\n"
  }
}

pub fn status_line(a: CallSign, b: CallSign, status: Status) -> Text {
  claim result == spelled_status(a, b, status)

  if status is :clear { "clear {a} {b}\n" } else { "{status_text(status)}\n" }
}

pub fn count_line(count: Size) -> Text {
  claim result == spelled_count(count)

  "ended {count}\n"
}

// Returns nothing unless the signal was old. Only then is its number worth looking up.
pub fn above_line(outcome: Outcome, highest_old: fn() -> Int?) -> Text {
  if outcome == :ignored(:old_number) and highest_old() is some(number) {
    "above {number}\n"
  } else {
    ""
  }
}

pub fn status_text(status: Status) -> Text {
  match status {
    :clear => "clear"
    :requested(overtake) => "requested {describe(overtake)}"
    :agreed(overtake) => "agreed {describe(overtake)}"
  }
}

// The first line lets an operator tell this page from a late copy of one with another start.
pub fn page_lines(listing: Listing, start: Size, page: Page) -> Text {
  claim result == spelled_page(listing, start, page)

  var lines = "page {start}\n"
  for row in page.rows { lines.add(row_line(listing, row)) }
  lines.add(if page.next is some(next) { "more {next}\n" } else { "end\n" })
  lines
}

fn row_line(listing: Listing, row: Row) -> Text {
  claim result == spelled_row(listing, row)

  status = status_text(if row.is_agreed { :agreed(row.overtake) } else { :requested(row.overtake) })
  match listing {
    :agreed => "{status}\n"
    :active => "{status} {row.age.seconds()}\n"
  }
}

fn describe(overtake: Overtake) -> Text {
  "{overtake.overtaker} {overtake.overtaken} {overtake.side.name} {overtake.request}"
}

// The rest is for the claims. It gives the replies as README.md does, and is kept apart from the
// code that writes them.

// What the reply to these words begins with.
pub spec fn spelled_tag(words: [List<u8>]) -> [u8] {
  if tag_in(words) is some(tag) and is_tag(tag) { "tag " + tag + "\n" } else { "" }
}

pub spec fn spelled_outcome(number: Number, outcome: Outcome) -> [u8] {
  match outcome {
    :accepted => "accepted " + signed_decimal(number) + "\n"
    :cancelled => "cancelled " + signed_decimal(number) + "\n"
    :finished => "finished " + signed_decimal(number) + "\n"
    :closed => "closed " + signed_decimal(number) + "\n"
    :ignored(reason) => "ignored " + signed_decimal(number) + " " + reason.name + "\n"
  }
}

pub spec fn spelled_status(a: CallSign, b: CallSign, status: Status) -> [u8] {
  match status {
    :clear => "clear " + a + " " + b + "\n"
    :requested(overtake) => "requested " + spelled_overtake(overtake) + "\n"
    :agreed(overtake) => "agreed " + spelled_overtake(overtake) + "\n"
  }
}

pub spec fn spelled_count(count: Int) -> [u8] { "ended " + signed_decimal(count) + "\n" }

pub spec fn spelled_above(outcome: Outcome, highest_old: Int?) -> [u8] {
  match (outcome, highest_old) {
    (:ignored(:old_number), some(number)) => "above " + signed_decimal(number) + "\n"
    else => ""
  }
}

pub spec fn spelled_page(listing: Listing, start: Size, page: Page) -> [u8] {
  ending = if page.next is some(next) { "more " + signed_decimal(next) + "\n" } else { "end\n" }
  "page " + signed_decimal(start) + "\n" + spelled_list(listing, page.rows) + ending
}

spec fn spelled_list(listing: Listing, rows: [Row]) -> [u8] {
  rows.flat_map(row => spelled_row(listing, row))
}

spec fn spelled_row(listing: Listing, row: Row) -> [u8] {
  state = if row.is_agreed { "agreed " } else { "requested " }
  match listing {
    :agreed => state + spelled_overtake(row.overtake) + "\n"
    :active =>
      state + spelled_overtake(row.overtake) + " " + signed_decimal(row.age.seconds()) + "\n"
  }
}

spec fn spelled_overtake(overtake: Overtake) -> [u8] {
  side = match overtake.side {
    :starboard => "starboard"
    :port => "port"
  }

  overtake.overtaker
    + " "
    + overtake.overtaken
    + " "
    + side
    + " "
    + signed_decimal(overtake.request)
}

// Whoever splits a status line into words gets the vessels, the side and the request, each whole
// and in its place. So no call sign can make one overtake read as another.
pub proof fn overtake_reads_back(overtake: Overtake) {
  claim spelled_overtake(overtake).word_list() is [overtaker, overtaken, side, request]
    and overtaker == overtake.overtaker
    and overtaken == overtake.overtaken
    and side == overtake.side.name
    and spells_number(request, overtake.request)

  number_reads_back(overtake.request, 0)
}
