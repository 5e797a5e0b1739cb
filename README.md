# Narrow Channel Whistle Agreements

A UDP server for a harbour's traffic station. Vessels send it their whistle signals, it tracks each pair's overtaking request and agreement, and operators ask it which overtakes are under way.

    stet build
    tmp/main --listen 127.0.0.1:7400 --operators 127.0.0.1:7401

It prints `ready`, logs to standard error, and stops on SIGTERM or Ctrl-C. It keeps up to `--max-pairs` pairs in memory, and the default of a million takes about 300 MB among a few thousand vessels. It's under 520 MB if no two pairs share a vessel, and under 620 if doubts to all then bring in as many more vessels as it will take. There's no sign-in, and the station believes the call sign in a datagram, so put each address on a network that only its callers can reach.

A restart forgets everything, so vessels then have to agree again. It forgets their numbers too, so late copies of datagrams from before it count as new, and can bring back an overtake that had ended.

Try an overtake from request to finish, in bash:

    ask() { (exec 3<>/dev/udp/127.0.0.1/$1; echo "$2" >&3; timeout 0.2 cat <&3); }
    ask 7400 "SIGNAL ADA BEA 7 LLSS"      # accepted 7, requested ADA BEA port 7
    ask 7401 "ACTIVE"                     # page 0, requested ADA BEA port 7 0, end
    ask 7400 "SIGNAL BEA ADA 1 LSLS 7"    # accepted 1, agreed ADA BEA port 7
    ask 7401 "AGREED #q1"                 # tag q1, page 0, agreed ADA BEA port 7, end
    ask 7400 "SIGNAL ADA BEA 8 LSSL 7"    # finished 8, clear ADA BEA
    ask 7401 "ACTIVE"                     # page 0, end

A vessel in trouble can cancel all of its overtakes with one doubt:

    ask 7400 "SIGNAL ADA BEA 9 LLS"       # accepted 9, requested ADA BEA starboard 9
    ask 7400 "SIGNAL CY ADA 4 LLSS"       # accepted 4, requested CY ADA port 4
    ask 7400 "SIGNAL ADA * 10 SSSSS"      # cancelled 10, ended 2
    ask 7401 "ACTIVE"                     # page 0, end

**Warning: a clear pair may still be abreast.** A new request from either vessel replaces an agreed overtake. If that request then lapses, the pair is clear and off both lists, and the agreement doesn't come back. A late doubt, to one vessel or to all, can also cancel, once, an overtake that was requested or agreed after it was sent. The other vessel isn't told, and the two have to agree again.

## The whistle code
| Pattern | Signal |
|-|-|
| `LLS` | May I overtake on your starboard side? |
| `LLSS` | May I overtake on your port side? |
| `LSLS` | Agreement |
| `LSSL` | Finish: I'm past and clear |
| `SSSSS`, or more | Doubt |

## The protocol
A datagram holds one command, in at most 512 bytes including its tag. A call sign is 1 to 16 capitals and digits.

| Command | Address | Reply |
|-|-|-|
| `SIGNAL FROM TO NUMBER PATTERN [REQUEST]` | vessels' | An outcome line, the pair's status line, and perhaps `above N` |
| `SIGNAL FROM * NUMBER SSSSS [REQUEST]` | vessels' | An outcome line, `ended COUNT`, and perhaps `above N` |
| `PAIR A B` | either | The pair's status line |
| `AGREED [START]` | operators' | `page START`, up to 16 status lines, and then `end`, or `more NEXT` to say that `AGREED NEXT` has more |
| `ACTIVE [START]` | operators' | The same, with up to 12 rows of pending and agreed overtakes |
| `CLOSE OVERTAKER OVERTAKEN REQUEST` | operators' | An outcome line, and then the pair's status line |

- **Numbers.** A vessel gives each new signal a higher NUMBER, from 1 to 2^63 - 1, even after its beacon restarts. The time in milliseconds will do, as long as it never repeats or steps back, which could get even a doubt ignored. If no reply comes, it sends the same datagram again.
- **`above N`** ends the reply just when a request, an agreement or a doubt of either kind gets `old_number`. N is the highest NUMBER with which that same signal would be old just then. A copy of a signal that did count gets it too, so first look at the status, or after a doubt to all ask `PAIR`. To be heard, send the signal again with N + 1 or more, and keep later numbers above that. A signal of another kind, or to another vessel, may be told a higher N. If N is 2^63 - 1, no number will do for that signal until the station restarts.
- **Tags.** A reply can be delayed or duplicated, and would then look like the answer to a later question. So use a new tag for each question, and skip any reply that doesn't have it. Any command may end with the word `#TAG`, where TAG is 1 to 12 ASCII letters, of either case, or digits. Its reply then begins with the line `tag TAG`, even if the rest is an error. A last word that begins with `#` and has any other form gets only `error bad_tag`. A tag has no part in whether a signal is a copy.
- **START** is 0 if it's left out. The largest is 2^56, or 72057594037927936, and a larger one gets `error bad_number`.
- **An agreement** ends with REQUEST, the number of the request that it answers, so that a delayed one can't bind a later request for the other side. `PAIR` shows that number.
- **A finish** ends with REQUEST, the number of its sender's own request, which has to be below NUMBER. It clears the pair if its sender's overtake there is pending or agreed, and has that request or an earlier one. If it arrives before its request, that request gets `old_number`.
- **A doubt to all** has `*` as TO, and cancels every pending or agreed overtake that FROM is part of, even at a full station. COUNT is how many it cancelled. The outcome is `cancelled` if that's one or more, and otherwise `nothing_to_cancel`, and after either FROM is clear of everyone. But if FROM was already heard with a doubt to all of that number or a higher one, it cancels nothing, and gets `old_number`, `ended 0` and `above N`. The exception is a new vessel at a station with no room for more vessels. It isn't remembered, so even a copy of its doubt gets `nothing_to_cancel`. Doubts to single vessels never make a doubt to all old, though it holds back what a doubt to each vessel would. Any other call sign of `*` gets `error bad_call_sign`.
- **A request lapses** if it's still pending `--request-secs` after it was accepted, which is 1 to 86,400, and 120 by default. Its pair is then clear. An agreed overtake never lapses, since the vessels may still be abreast.
- **A close** is for a vessel that never sends its finish. It clears the pair if exactly that overtake is pending or agreed.
- **A row** of `ACTIVE` is a status, a space and an age in whole seconds, rounded down. That's the time since the request was accepted or, once it's agreed, since the agreement. Setting the station's clock alters neither ages nor lapses.
- **A status** is `clear A B`, `requested OVERTAKER OVERTAKEN SIDE REQUEST` or `agreed OVERTAKER OVERTAKEN SIDE REQUEST`.
- **An outcome** is `accepted NUMBER`, `cancelled NUMBER`, `finished NUMBER`, `closed NUMBER` or `ignored NUMBER REASON`, where a close's NUMBER is its REQUEST. The reason is `old_number`, `no_pending_request`, `other_request`, `nothing_to_cancel`, `nothing_to_finish`, `nothing_to_close` or `station_full`.
- **A mistake** gets `error REASON`, which is `bad_arguments`, `bad_call_sign`, `same_vessel`, `bad_number`, `not_blasts`, `unknown_pattern`, `wrong_address` or `bad_tag`. A command with a bad call sign gets `bad_call_sign` whatever else is wrong, unless it has a bad tag or the wrong number of words.

Each signal logs a line of JSON, whose `msg` is `accepted`, `ignored`, `cancelled` or `finished`, with the pair's status `before` and `after`. A doubt to all has `signal` as `doubt_to_all`. It logs a `cancelled` line for each overtake, in the order of `ACTIVE`, or else one `ignored` line with `to` as `*` and no `before` or `after`. A close logs `closed` or `ignored`, and a lapse logs `lapsed` within two seconds. Those lines give `overtaker`, `overtaken`, `request`, `before` and `after`. An `ignored` line has a `reason`. A mistake logs `rejected`.

## What's proved
These hold for any signals, closes and times in any order, within one run of the server.

**Requests and agreements**
- An overtake is agreed only if one vessel requested that side, and the other agreed to that very request.
- A request becomes the pending one, and the other vessel's agreement to it binds it, unless the signal is old or the station is full. Any other agreement is ignored, with the reason that fits.
- A request or an agreement is old only if its sender was already heard with that number or a higher one, to the same vessel or in a doubt to all. An ignored agreement never makes a request old.
- No overtake stays pending or agreed once its overtaker has been heard with a higher-numbered request or doubt to the same vessel, or a higher-numbered doubt to all. It makes no difference which arrived first.
- A copy of an earlier signal never changes a pair's status, whatever its tag and whatever came in between.

**How an overtake ends**
- A doubt from either vessel to the other leaves the pair clear, unless its sender was already heard with a doubt of that number or a higher one, to the same vessel or to all.
- A doubt to all leaves all of its sender's pairs clear, even at a full station, unless it gets `old_number` and changes none. It gets that only if its sender was already heard with a doubt to all of that number or a higher one. Its COUNT is exactly how many overtakes it cancelled, and its outcome is `cancelled` just if there were any.
- A finish ends its sender's overtake if that has the request named or an earlier one, unless the finish is old. It ends no other. It's old only if its sender was already heard to finish that request or a later one, in that pair.
- A finish also holds back its sender's requests and agreements to that vessel, if they're numbered no higher than the request named. It never holds back a doubt.
- A close ends exactly the overtake that it names. Otherwise it changes nothing at all.
- A request lapses only once its time is up, which only a new request starts again. No reply has a request as pending whose time was up when the station began to answer. Time never ends an agreed overtake.
- An overtake that was finished, closed, lapsed or cancelled is never pending or agreed again.
- A signal to one vessel, a close or a lapse changes no other pair. A doubt to all changes only its sender's pairs.

**The lists**
- A page of `AGREED` has every agreed overtake from START up to NEXT, once and in order, and nothing else. One of `ACTIVE` does so for the pending and the agreed, each with its age. Only the last page has fewer than 16, or 12.
- An operator who follows `more` to the `end` is shown each overtake that stayed on that list exactly once, whatever is signalled between the pages.

**Datagrams and replies**
- The decoder takes just the patterns above, each as its one signal, and gives an error for the rest.
- A datagram is read as the command that it spells. It's passed to the station, once, just if it's well formed and came to the right address. The station has no other way to hear a signal.
- Signals are taken only at the `--listen` address, and closes and the lists only at `--operators`.
- The station's answer to a command, or the error for a mistake, is sent to the datagram's sender. A datagram that doesn't begin with a command gets none.
- A reply gives the outcome, and the status that the station then holds or a doubt to all's COUNT, laid out as above.
- It ends with `above N` just if a request, an agreement or a doubt of either kind was old. That signal would then be old with N or any lower number, and with no higher one.
- A reply begins with the tag of the datagram that it answers, spelled as it was sent, and has no tag line if that had none. A command with a bad tag gets only `error bad_tag`, and never reaches the station.
- A command with a bad call sign gets `error bad_call_sign`, unless it has a bad tag or the wrong number of words.

**The log**
- Each signal to one vessel, each close, each lapse and each mistake sends exactly one line to the log. A lapse's goes before the station answers anything else.
- A doubt to all sends one line for each overtake that it cancelled, in the order of `ACTIVE`, or one if it cancelled none. Requests that fall due meanwhile lapse between those lines.
- What the lines say is only tested. And a line that's sent can still be lost, if the log can't be written or goes to a pipe that isn't read in time.

**Limits**
- The station has room for `--max-pairs` pairs, unless it has heard more doubts to all than that.
- It never keeps more pairs than that, or more vessels than three times that, plus one. Its indexes have at most three entries for each pair.
- The pairs that a doubt to all looks through are just its sender's pending and agreed ones. How long it takes is only tested.
- The server makes one station, and never swaps it for an empty one.
- No index, sum or range check in the program's own code can fail.

The proofs stop at the libraries, and at the network. One such library is the mailbox, which carries each command to the owner, the task that keeps the station, and carries its reply back. The proofs don't say that the server keeps serving, or that a datagram arrives. No rule relies on a check at run time.

## What's only tested
- That the server reads its flags, starts, serves and stops, and that a restart forgets everything.
- That the mailbox gives the owner each request, and each caller its own reply.
- That the owner wakes to log a lapse within two seconds when no datagram arrives, and that setting the clock doesn't alter the elapsed time.
- Which numbers are allowed, the largest START, and the range and default of `--request-secs`.
- Which other mistake a bad command is given, that a tag makes no difference to it, and the words for reasons and mistakes.
- What a log line says, and that it's written. That's tried for every kind of signal in every state of a pair, for doubts to all, closes and lapses, for every mistake, and for the warning about a datagram that's too long.
- The limit of 512 bytes, and that a page fits in 1,200 with its tag.

The tests include a slow model of the rules, and the built server with a million pairs. Simulated runs lose, duplicate and reorder datagrams, and check throughout that only a requested side is agreed, no datagram counts twice, a doubt cancels for good, a COUNT matches the log, a finish, a close or a lapse ends only the right overtake and for good, and each list that an operator reads with tags, on one socket, has all that it should and nothing else.

## The source
In src/, whistle.stet decodes patterns, pair.stet has the rules for one pair, and station.stet holds all the pairs and lapses their requests. roster.stet keeps each vessel's latest doubt to all, and its pairs that aren't clear, in the linked lists of chains.stet. owner.stet is the task that keeps the station, server.stet serves the sockets, and protocol.stet reads and writes the datagrams.
