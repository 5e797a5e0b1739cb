// Callers who act at the same time.
import tasks
import server/scenarios
import ../main { agree_on_7, send, vessels, with_station }

with scenarios

test "of two copies that arrive at once, just one counts" {
  with_station(() => {
    replies = simulate(only: [], () => tasks.map(vessels, name => send(name, "SIGNAL A B 1 LLSS")))
    expect replies.sorted() == [
      "accepted 1\nrequested A B port 1\n",
      "ignored 1 old_number\nrequested A B port 1\nabove 1\n",
    ]
  })
}

test "callers who ask at once each get their own tag, and just one of their copies counts" {
  with_station(() => {
    (ada, bea, operator) = simulate(
      only: [],
      () => tasks.all(
        () => send("ada", "SIGNAL A B 1 LLSS #ada"),
        () => send("bea", "SIGNAL A B 1 LLSS #bea"),
        () => send("operator", "AGREED #desk"),
      ),
    )
    expect [ada.strip_prefix("tag ada\n") else "", bea.strip_prefix("tag bea\n") else ""].sorted()
      == [
        "accepted 1\nrequested A B port 1\n",
        "ignored 1 old_number\nrequested A B port 1\nabove 1\n",
      ]
    expect operator == "tag desk\npage 0\nend\n"
  })
}

test "a doubt that races an agreement always leaves the pair clear" {
  with_station(() => {
    _ = send("ada", "SIGNAL ADA BEA 1 LLS")
    _ = simulate(
      only: [],
      () => tasks.all(
        () => send("ada", "SIGNAL ADA BEA 2 SSSSS"),
        () => send("bea", "SIGNAL BEA ADA 1 LSLS 1"),
      ),
    )
    expect send("ada", "PAIR ADA BEA") == "clear ADA BEA\n"
  })
}

test "of a close and a finish that arrive at once, just one ends the overtake" {
  with_station(() => {
    agree_on_7()
    replies = simulate(
      only: [],
      () => tasks.all(
        () => send("ada", "SIGNAL ADA BEA 8 LSSL 7"),
        () => send("operator", "CLOSE ADA BEA 7"),
      ),
    )
    expect replies == ("finished 8\nclear ADA BEA\n", "ignored 7 nothing_to_close\nclear ADA BEA\n")
      or replies == ("ignored 8 nothing_to_finish\nclear ADA BEA\n", "closed 7\nclear ADA BEA\n")
  })
}

test "a doubt to all that races its sender's earlier request always leaves the pair clear" {
  with_station(() => {
    _ = simulate(
      only: [],
      () => tasks.all(
        () => send("ada", "SIGNAL ADA * 8 SSSSS"),
        () => send("bea", "SIGNAL ADA BEA 7 LLS"),
      ),
    )
    expect send("ada", "PAIR ADA BEA") == "clear ADA BEA\n"
  })
}

test "when both vessels doubt to all at once, just one of them counts their overtake" {
  with_station(() => {
    agree_on_7()
    replies = simulate(
      only: [],
      () => tasks.map(vessels, name => send(name, "SIGNAL {name.upper_ascii()} * 8 SSSSS")),
    )
    expect replies.sorted() == ["cancelled 8\nended 1\n", "ignored 8 nothing_to_cancel\nended 0\n"]
  })
}
