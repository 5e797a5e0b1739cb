// An overtake, from its request to its doubt, finish or close.
import server/scenarios { checkpoint }
import ../main { agree_on_7, logged_since, send, with_station }

with scenarios

test "two vessels agree on an overtake, and a doubt cancels it" {
  with_station(() => {
    expect send("ada", "PAIR ADA BEA\n") == "clear ADA BEA\n"
    expect send("ada", "SIGNAL ADA BEA 7 LLSS\n") == "accepted 7\nrequested ADA BEA port 7\n"
    expect send("bea", "PAIR BEA ADA\n") == "requested ADA BEA port 7\n"
    expect send("bea", "SIGNAL BEA ADA 1 LSLS 7\n") == "accepted 1\nagreed ADA BEA port 7\n"
    expect send("ada", "SIGNAL ADA BEA 7 LLSS\n")
      == "ignored 7 old_number\nagreed ADA BEA port 7\nabove 7\n"
    expect send("bea", "SIGNAL BEA ADA 2 SSSSS\n") == "cancelled 2\nclear BEA ADA\n"
  })
}

test "only the overtaker can finish an overtake, and only once" {
  with_station(() => {
    agree_on_7()
    expect send("bea", "SIGNAL BEA ADA 9 LSSL 7")
      == "ignored 9 nothing_to_finish\nagreed ADA BEA starboard 7\n"

    since = checkpoint()
    expect send("ada", "SIGNAL ADA BEA 8 LSSL 7") == "finished 8\nclear ADA BEA\n"
    expect logged_since(since) == [
      `"level":"info","msg":"finished","from":"ADA","to":"BEA","signal":"finish",`
        + `"before":"agreed ADA BEA starboard 7","after":"clear","number":8,"request":7}`,
    ]
    expect send("operator", "AGREED") == "page 0\nend\n"
    expect send("ada", "SIGNAL ADA BEA 8 LSSL 7") == "ignored 8 old_number\nclear ADA BEA\n"
  })
}

test "a finish ends an earlier overtake than the one that it names, but not a later one" {
  with_station(() => {
    agree_on_7()
    expect send("ada", "SIGNAL ADA BEA 9 LLSS") == "accepted 9\nrequested ADA BEA port 9\n"
    expect send("ada", "SIGNAL ADA BEA 8 LSSL 7")
      == "ignored 8 nothing_to_finish\nrequested ADA BEA port 9\n"
    expect send("ada", "SIGNAL ADA BEA 12 LSSL 11") == "finished 12\nclear ADA BEA\n"
  })
}

test "an operator closes exactly the overtake that's named" {
  with_station(() => {
    agree_on_7()
    for command in ["CLOSE ADA BEA 6", "CLOSE ADA BEA 8"] {
      expect send("operator", command).ends_with(" nothing_to_close\nagreed ADA BEA starboard 7\n")
    }

    expect send("operator", "CLOSE BEA ADA 7")
      == "ignored 7 nothing_to_close\nagreed ADA BEA starboard 7\n"
    expect send("operator", "CLOSE ADA BEA 7 #c") == "tag c\nclosed 7\nclear ADA BEA\n"
    expect send("ada", "SIGNAL ADA BEA 8 LLSS") == "accepted 8\nrequested ADA BEA port 8\n"
    expect send("operator", "CLOSE ADA BEA 7 #c")
      == "tag c\nignored 7 nothing_to_close\nrequested ADA BEA port 8\n"
    expect send("operator", "CLOSE ADA BEA 8") == "closed 8\nclear ADA BEA\n"
  })
}
