// Which signals are old, and what number they're told to go above.
import server/scenarios
import ../main { agree_on_7, send, with_station }

with scenarios

test "an ignored agreement doesn't hold back its sender's request for the other side" {
  with_station(() => {
    agree_on_7()
    expect send("ada", "SIGNAL ADA BEA 9 LSLS 2")
      == "ignored 9 no_pending_request\nagreed ADA BEA starboard 7\n"
    expect send("ada", "SIGNAL ADA BEA 8 LLSS") == "accepted 8\nrequested ADA BEA port 8\n"
    expect send("operator", "AGREED") == "page 0\nend\n"
    expect send("ada", "SIGNAL ADA BEA 8 LLSS")
      == "ignored 8 old_number\nrequested ADA BEA port 8\nabove 8\n"
  })
}

test "an accepted agreement does hold back its sender's earlier request" {
  with_station(() => {
    expect send("bea", "SIGNAL BEA ADA 2 LLS") == "accepted 2\nrequested BEA ADA starboard 2\n"
    expect send("ada", "SIGNAL ADA BEA 9 LSLS 2") == "accepted 9\nagreed BEA ADA starboard 2\n"
    expect send("ada", "SIGNAL ADA BEA 8 LLSS")
      == "ignored 8 old_number\nagreed BEA ADA starboard 2\nabove 9\n"
  })
}

test "a copy of an ignored agreement stays old after a request with a lower number" {
  with_station(() => {
    expect send("ada", "SIGNAL ADA BEA 9 LSLS 2") == "ignored 9 no_pending_request\nclear ADA BEA\n"
    expect send("ada", "SIGNAL ADA BEA 8 LLSS") == "accepted 8\nrequested ADA BEA port 8\n"
    expect send("bea", "SIGNAL BEA ADA 2 LLS") == "accepted 2\nrequested BEA ADA starboard 2\n"
    expect send("ada", "SIGNAL ADA BEA 9 LSLS 2")
      == "ignored 9 old_number\nrequested BEA ADA starboard 2\nabove 9\n"
  })
}

test "a finish that arrives before its request holds back just that request" {
  with_station(() => {
    expect send("ada", "SIGNAL ADA BEA 9 LSSL 7") == "ignored 9 nothing_to_finish\nclear ADA BEA\n"
    expect send("ada", "SIGNAL ADA BEA 7 LLS") == "ignored 7 old_number\nclear ADA BEA\nabove 7\n"
    expect send("ada", "SIGNAL ADA BEA 8 LLSS") == "accepted 8\nrequested ADA BEA port 8\n"
    expect send("ada", "SIGNAL ADA BEA 10 LSSL 8") == "finished 10\nclear ADA BEA\n"
  })
}

test "late datagrams don't bring a closed overtake back" {
  with_station(() => {
    agree_on_7()
    _ = send("operator", "CLOSE ADA BEA 7")
    expect send("ada", "SIGNAL ADA BEA 7 LLS") == "ignored 7 old_number\nclear ADA BEA\nabove 7\n"
    expect send("bea", "SIGNAL BEA ADA 2 LSLS 7") == "ignored 2 no_pending_request\nclear BEA ADA\n"
    expect send("ada", "SIGNAL ADA BEA 8 LSSL 7") == "ignored 8 nothing_to_finish\nclear ADA BEA\n"
  })
}

test "an old request is told what number to go above, and an old finish isn't" {
  with_station(() => {
    agree_on_7()
    expect send("ada", "SIGNAL ADA BEA 7 LLS #c")
      == "tag c\nignored 7 old_number\nagreed ADA BEA starboard 7\nabove 7\n"
    expect send("ada", "SIGNAL ADA BEA 8 LSSL 7") == "finished 8\nclear ADA BEA\n"
    expect send("ada", "SIGNAL ADA BEA 8 LSSL 7") == "ignored 8 old_number\nclear ADA BEA\n"
  })
}

test "a beacon whose numbers start again is told how to make its doubt count" {
  with_station(() => {
    _ = send("ada", "SIGNAL ADA BEA 500 SSSSS")
    _ = send("bea", "SIGNAL BEA ADA 1 LLS")
    _ = send("ada", "SIGNAL ADA BEA 501 LSLS 1")
    expect send("ada", "SIGNAL ADA BEA 1 SSSSS")
      == "ignored 1 old_number\nagreed BEA ADA starboard 1\nabove 500\n"
    expect send("ada", "SIGNAL ADA BEA 2 LLS")
      == "ignored 2 old_number\nagreed BEA ADA starboard 1\nabove 501\n"
    expect send("ada", "SIGNAL ADA BEA 501 SSSSS") == "cancelled 501\nclear ADA BEA\n"
  })
}

test "after a doubt to all from a clock that ran ahead, each old signal is told its number" {
  top = Int.max_value()
  with_station(() => {
    expect send("ada", "SIGNAL ADA * 9000 SSSSS") == "ignored 9000 nothing_to_cancel\nended 0\n"
    expect send("ada", "SIGNAL ADA CY 8 LLS") == "ignored 8 old_number\nclear ADA CY\nabove 9000\n"
    expect send("ada", "SIGNAL ADA * 9 SSSSS") == "ignored 9 old_number\nended 0\nabove 9000\n"
    expect send("ada", "SIGNAL ADA CY 9001 LLS")
      == "accepted 9001\nrequested ADA CY starboard 9001\n"
    expect send("ada", "SIGNAL ADA * {top} SSSSS") == "cancelled {top}\nended 1\n"
    expect send("ada", "SIGNAL ADA CY 9002 LLS")
      == "ignored 9002 old_number\nclear ADA CY\nabove {top}\n"
  })
}

test "an agreement that came before its request is told what number to be sent again with" {
  with_station(() => {
    expect send("bea", "SIGNAL BEA ADA 5 LSLS 7") == "ignored 5 no_pending_request\nclear BEA ADA\n"
    expect send("ada", "SIGNAL ADA BEA 7 LLS") == "accepted 7\nrequested ADA BEA starboard 7\n"
    expect send("bea", "SIGNAL BEA ADA 5 LSLS 7")
      == "ignored 5 old_number\nrequested ADA BEA starboard 7\nabove 5\n"
    expect send("bea", "SIGNAL BEA ADA 6 LSLS 7") == "accepted 6\nagreed ADA BEA starboard 7\n"
  })
}

test "each kind of signal is told its own number to go above" {
  with_station(() => {
    expect send("ada", "SIGNAL ADA BEA 21 LSSL 20")
      == "ignored 21 nothing_to_finish\nclear ADA BEA\n"
    expect send("ada", "SIGNAL ADA BEA 3 LLS") == "ignored 3 old_number\nclear ADA BEA\nabove 20\n"
    expect send("ada", "SIGNAL ADA BEA 30 LSLS 1")
      == "ignored 30 no_pending_request\nclear ADA BEA\n"
    expect send("ada", "SIGNAL ADA BEA 3 LLS") == "ignored 3 old_number\nclear ADA BEA\nabove 20\n"
    expect send("ada", "SIGNAL ADA BEA 4 LSLS 1")
      == "ignored 4 old_number\nclear ADA BEA\nabove 30\n"
  })
}

test "leading zeros make no difference to a number" {
  with_station(() => {
    expect send("ada", "SIGNAL ADA BEA 007 LLS") == "accepted 7\nrequested ADA BEA starboard 7\n"
    expect send("ada", "SIGNAL ADA BEA 7 LLS")
      == "ignored 7 old_number\nrequested ADA BEA starboard 7\nabove 7\n"
    expect send("bea", "SIGNAL BEA ADA 01 LSLS 07") == "accepted 1\nagreed ADA BEA starboard 7\n"
    expect send("operator", "AGREED 00") == "page 0\nagreed ADA BEA starboard 7\nend\n"
  })
}

test "after a close and a doubt to all, a request and a doubt are each told their own number" {
  with_station(() => {
    expect send("operator", "CLOSE ADA BEA 7") == "ignored 7 nothing_to_close\nclear ADA BEA\n"
    agree_on_7()
    expect send("operator", "CLOSE ADA BEA 7") == "closed 7\nclear ADA BEA\n"
    expect send("ada", "SIGNAL ADA * 5 SSSSS") == "ignored 5 nothing_to_cancel\nended 0\n"
    expect send("ada", "SIGNAL ADA BEA 6 LLS") == "ignored 6 old_number\nclear ADA BEA\nabove 7\n"
    expect send("ada", "SIGNAL ADA BEA 4 SSSSS") == "ignored 4 old_number\nclear ADA BEA\nabove 5\n"
  })
}
