import ./commands { max_tag_size, parse, parse_tag }
import ./pair { Message }

// These words come from the names of cases, so renaming one would change the protocol.
test "reasons and mistakes are worded as README.md gives them" {
  expect pair.Reason.all.map(reason => outcome_line(7, :ignored(reason))) == [
    "ignored 7 old_number\n",
    "ignored 7 no_pending_request\n",
    "ignored 7 other_request\n",
    "ignored 7 nothing_to_cancel\n",
    "ignored 7 nothing_to_finish\n",
    "ignored 7 nothing_to_close\n",
    "ignored 7 station_full\n",
  ]
  expect Mistake.all.map(mistake => error_line(mistake)) == [
    "error bad_arguments\n",
    "error bad_call_sign\n",
    "error same_vessel\n",
    "error bad_number\n",
    "error not_blasts\n",
    "error unknown_pattern\n",
    "error wrong_address\n",
    "error bad_tag\n",
  ]
}

test "no reply is taken for a command" (message: Message, outcome: Outcome, mistake: Mistake) {
  expect parse(outcome_line(message.number, outcome)) is none
  expect parse(status_line(message.from, message.to, :clear)) is none
  expect parse(error_line(mistake)) is none
  expect parse(tag_line(parse_tag("AGREED #AGREED")) + error_line(mistake)) is none
}

test "the largest page fits in 1,200 bytes, and isn't taken for a command" {
  overtake = Overtake {
    overtaker: "A".repeat(pair.max_call_sign_size),
    overtaken: "B".repeat(pair.max_call_sign_size),
    side: :starboard,
    request: Int.max_value(),
  }

  (listing, is_agreed): (Listing, Bool) = each((:agreed, true), (:active, true), (:active, false))
  row = Row {
    overtake,
    is_agreed,
    age: MonotonicTime.distant_future() - MonotonicTime.distant_past(),
  }

  page = Page { rows: List.filled(page_size(listing), row), next: 1 << 56 }
  lines = page_lines(listing, 1 << 56, page)
  expect lines.size <= 1200 and parse(lines) is none

  tagged = tag_line(parse_tag("AGREED #" + "x".repeat(max_tag_size))) + lines
  expect lines.size < tagged.size <= 1200 and parse(tagged) is none
}
