// What a bad command is told, and which datagrams get no reply.
import server/scenarios
import ../main { agree_on_7, send, with_station }

with scenarios

test "a mistake is named, and doesn't use up its number" {
  with_station(() => {
    expect send("ada", "SIGNAL ADA BEA 1 LLL") == "error unknown_pattern\n"
    expect send("ada", concat(["SIGNAL ADA BEA 1 LL", [0xff]])) == "error not_blasts\n"
    expect send("ada", "SIGNAL ADA BEA 1 LLS") == "accepted 1\nrequested ADA BEA starboard 1\n"
  })
}

test "vessels can't ask for the list, and operators can't signal" {
  with_station(() => {
    expect send("ada", "AGREED") == "error wrong_address\n"
    expect send("ada", "ACTIVE") == "error wrong_address\n"
    expect send("operator", "SIGNAL ADA BEA 1 LLS") == "error wrong_address\n"
    expect send("operator", "PAIR ADA BEA") == "clear ADA BEA\n"
  })
}

test "a finish has to name a request below its own number" {
  with_station(() => {
    expect send("ada", "SIGNAL ADA BEA 8 LSSL") == "error bad_arguments\n"
    expect send("ada", "SIGNAL ADA BEA 8 LSSL 8") == "error bad_number\n"
  })
}

test "a close's mistakes are named, and vessels can't close" {
  with_station(() => {
    agree_on_7()
    expect send("operator", "CLOSE ADA BEA") == "error bad_arguments\n"
    expect send("operator", "CLOSE ADA BEA 0") == "error bad_number\n"
    expect send("operator", "CLOSE ADA ADA 7") == "error same_vessel\n"
    expect send("operator", "CLOSE ADA BEA 7 #") == "error bad_tag\n"
    expect send("ada", "CLOSE ADA BEA 7") == "error wrong_address\n"
    expect send("ada", "PAIR ADA BEA") == "agreed ADA BEA starboard 7\n"
  })
}

test "only a vessel's doubt may be to all" {
  with_station(() => {
    agree_on_7()
    for datagram in [
      "SIGNAL ADA * 8 LLS",
      "SIGNAL BEA * 8 LSLS 7",
      "SIGNAL ADA * 8 LSSL 7",
      "SIGNAL * BEA 8 SSSSS",
      "SIGNAL ADA B* 8 SSSSS",
      "PAIR ADA *",
    ] {
      expect send("ada", datagram) == "error bad_call_sign\n"
    }

    expect send("operator", "CLOSE ADA * 7") == "error bad_call_sign\n"
    expect send("ada", "SIGNAL ADA * 0 SSSSS") == "error bad_number\n"
    expect send("operator", "SIGNAL ADA * 8 SSSSS") == "error wrong_address\n"
    expect send("ada", "PAIR ADA BEA") == "agreed ADA BEA starboard 7\n"
  })
}

test "a bad call sign is the mistake that's named, after a bad tag and the number of words" {
  (datagram, mistake) = each(
    ("SIGNAL ADA * 8 LSLS 0", "bad_call_sign"),
    ("SIGNAL ada BEA 1 LSLS 0", "bad_call_sign"),
    ("SIGNAL ada * 1 SSSSS 0", "bad_call_sign"),
    ("PAIR B* B*", "bad_call_sign"),
    ("PAIR ada ada", "bad_call_sign"),
    ("PAIR * *", "bad_call_sign"),
    ("PAIR ADA ADA", "same_vessel"),
    ("SIGNAL ADA * 8 SSSSS 0", "bad_number"),
    ("PAIR ada", "bad_arguments"),
    ("PAIR ada BEA #my-tag", "bad_tag"),
  )
  with_station(() => { expect send("ada", datagram) == "error {mistake}\n" })
}

test "a datagram of over 512 bytes is dropped" {
  with_station(() => {
    expect send("ada", "SIGNAL ADA BEA 1 ".pad_end(513, 'S')) == ""
    expect send("ada", "SIGNAL ADA BEA 1 ".pad_end(512, 'S'))
      == "ignored 1 nothing_to_cancel\nclear ADA BEA\n"
  })
}

test "a datagram of some other protocol gets no reply" {
  with_station(() => {
    expect send("ada", "error unknown_pattern\n") == ""
    expect send("ada", [0, 1, 0xff]) == ""
  })
}

test "of several mistakes in one command, the same one is always named" {
  (client, datagram, mistake) = each(
    ("ada", "SIGNAL ADA ADA 0 LLX", "same_vessel"),
    ("ada", "CLOSE ADA ADA 0", "same_vessel"),
    ("ada", "SIGNAL ADA BEA 0 LLX", "bad_number"),
    ("ada", "SIGNAL ADA BEA 0 LSLS", "bad_number"),
    ("ada", "AGREED x", "bad_number"),
    ("ada", "SIGNAL ADA BEA 1 LLL 5", "unknown_pattern"),
    ("operator", "SIGNAL ADA BEA 1 LLX", "not_blasts"),
  )
  with_station(() => { expect send(client, datagram) == "error {mistake}\n" })
}
