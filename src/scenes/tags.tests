// Tags, which tie a reply to its question.
import server/scenarios
import ../main { agree_on_7, send, with_station }

with scenarios

test "a tag tells a late reply from a fresh one, and doesn't make a copy new" {
  with_station(() => {
    expect send("ada", "SIGNAL ADA BEA 7 LLS #a")
      == "tag a\naccepted 7\nrequested ADA BEA starboard 7\n"
    expect send("bea", "SIGNAL BEA ADA 1 LSLS 7") == "accepted 1\nagreed ADA BEA starboard 7\n"
    expect send("operator", "AGREED #Q1") == "tag Q1\npage 0\nagreed ADA BEA starboard 7\nend\n"
    _ = send("bea", "SIGNAL BEA ADA 2 SSSSS")
    expect send("operator", "AGREED 0 #007") == "tag 007\npage 0\nend\n"
    expect send("ada", "SIGNAL ADA BEA 7 LLS #b")
      == "tag b\nignored 7 old_number\nclear ADA BEA\nabove 7\n"
  })
}

test "with a tag, the rest of the reply is what the command gets without one" {
  client = each("ada", "operator")
  ending = each(" #aZ9", "\t#aZ9 \r\n")
  with_station(() => {
    agree_on_7()
    for command in [
      "SIGNAL ADA BEA 7 LLS",
      "SIGNAL BEA ADA 1 LSLS 7",
      "SIGNAL ADA BEA 8 LSLS",
      "SIGNAL ADA BEA 8 LLS 1",
      "SIGNAL ADA BEA 8 LLX",
      "SIGNAL ADA BEA 8 LLL",
      "SIGNAL ADA BEA 0 LLS",
      "SIGNAL",
      "PAIR BEA ADA",
      "PAIR ADA ADA",
      "PAIR ada BEA",
      "PAIR ADA BEA#x",
      "AGREED",
      "AGREED 1",
      "AGREED 1 2",
      "ACTIVE 1",
      "ACTIVE x",
      "CLOSE ADA BEA 6",
      "CLOSE ADA BEA",
    ] {
      expect send(client, command + ending) == "tag aZ9\n" + send(client, command)
    }
  })
}

test "a mistake's reply has its tag, which is only ever a command's last word" {
  with_station(() => {
    expect send("ada", "AGREED #x") == "tag x\nerror wrong_address\n"
    expect send("ada", "PAIR ADA #x") == "tag x\nerror bad_arguments\n"
    expect send("ada", "PAIR #x BEA") == "error bad_call_sign\n"
    expect send("operator", "AGREED #x #y") == "tag y\nerror bad_number\n"
    for datagram in ["HELLO #x", "#x", "HELLO #a-b", "#"] { expect send("ada", datagram) == "" }
  })
}

test "a bad tag is the mistake that's named, and changes nothing" {
  with_station(() => {
    expect send("ada", "SIGNAL ADA BEA 7 LLS #") == "error bad_tag\n"
    expect send("ada", "SIGNAL ADA BEA 7 LLS #abcdefghijklm") == "error bad_tag\n"
    expect send("ada", "PAIR ADA ADA #a-b") == "error bad_tag\n"
    expect send("ada", "AGREED ##x") == "error bad_tag\n"
    expect send("ada", "SIGNAL ADA BEA 7 LLS #abcdefghijkl")
      == "tag abcdefghijkl\naccepted 7\nrequested ADA BEA starboard 7\n"
  })
}

test "a tag counts toward the 512 bytes" {
  with_station(() => {
    expect send("ada", "SIGNAL ADA BEA 1 ".pad_end(510, 'S') + " #x") == ""
    expect send("ada", "SIGNAL ADA BEA 1 ".pad_end(509, 'S') + " #x")
      == "tag x\nignored 1 nothing_to_cancel\nclear ADA BEA\n"
  })
}
