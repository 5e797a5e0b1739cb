# Narrow Channel Whistle Agreements

This is a UDP server for a harbour's traffic station. Vessels in a narrow channel agree on overtaking by whistle signals, which their radio beacons send to the station. It keeps track of each pair's request and agreement, and operators ask it which overtakes are under way.

## Running it
Build the server, and give it one address for the vessels and another for the operators:

    stet build
    tmp/main --listen 127.0.0.1:7400 --operators 127.0.0.1:7401

It prints `ready`, logs to standard error, and stops on SIGTERM or Ctrl-C. It keeps up to `--max-pairs` pairs in memory, and the default of a million takes about 330 MB among a few thousand vessels. It takes under 520 MB if no two pairs share a vessel, and under 620 MB if doubts to all then bring in as many more vessels as it will take.

While it runs, try an overtake from request to finish in another bash shell. Each comment gives the lines of the reply.

    ask() { (exec 3<>/dev/udp/127.0.0.1/$1; echo "$2" >&3; timeout 0.2 cat <&3); }
    ask 7400 "SIGNAL ADA BEA 7 LLSS"      # accepted 7, requested ADA BEA port 7
    ask 7401 "ACTIVE"                     # page 0, requested ADA BEA port 7 0, end
    ask 7400 "SIGNAL BEA ADA 1 LSLS 7"    # accepted 1, agreed ADA BEA port 7
    ask 7401 "AGREED #q1"                 # tag q1, page 0, agreed ADA BEA port 7, end
    ask 7400 "SIGNAL ADA BEA 8 LSSL 7"    # finished 8, clear ADA BEA
    ask 7401 "ACTIVE"                     # page 0, end

A vessel in trouble can cancel all of its overtakes with one doubt:

    ask 7400 "SIGNAL ADA BEA 9 LLS"       # accepted 9, requested ADA BEA starboard 9
    ask 7400 "SIGNAL CY ADA 4 LLSS"       # accepted 4, requested CY ADA port 4
    ask 7400 "SIGNAL ADA * 10 SSSSS"      # cancelled 10, ended 2
    ask 7401 "ACTIVE"                     # page 0, end

## Warnings
- **A clear pair may still be abreast.** A new request from either vessel replaces an agreed overtake. If that request then lapses, the pair is clear and off both lists, and the agreement doesn't come back. A late doubt, to one vessel or to all, can also cancel an overtake that was requested or agreed after it was sent, though only once. The other vessel isn't told, and the two have to agree again.
- **A restart forgets everything,** so vessels then have to agree again. It forgets their numbers too, so late copies of datagrams from before it count as new, and can bring back an overtake that had ended.
- **There's no sign-in.** The station believes the call sign in a datagram, so put each address on a network that only its callers can reach.
- **The log isn't always a full record.** Lines are lost if it can't be written, or goes to a pipe that isn't read in time.

## The whistle code
| Pattern | Signal |
|-|-|
| `LLS` | May I overtake on your starboard side? |
| `LLSS` | May I overtake on your port side? |
| `LSLS` | Agreement |
| `LSSL` | Finish: I'm past and clear |
| `SSSSS`, or more | Doubt |

## The protocol
A datagram holds one command, in at most 512 bytes including its tag. The reply goes to its sender, and is at most 1,200 bytes of lines that each end with a newline. A call sign is 1 to 16 capitals and digits.

| Command | Address | Reply |
|-|-|-|
| `SIGNAL FROM TO NUMBER PATTERN [REQUEST]` | vessels' | An outcome line, the pair's status line, and perhaps `above N` |
| `SIGNAL FROM * NUMBER SSSSS [REQUEST]` | vessels' | An outcome line, `ended COUNT`, and perhaps `above N` |
| `PAIR A B` | either | The pair's status line |
| `AGREED [START]` | operators' | `page START`, up to 16 status lines, and then `end`, or `more NEXT` to say that `AGREED NEXT` has more |
| `ACTIVE [START]` | operators' | The same, with up to 12 rows of pending and agreed overtakes |
| `CLOSE OVERTAKER OVERTAKEN REQUEST` | operators' | An outcome line, and then the pair's status line |

- **Numbers.** A vessel gives each new signal a higher NUMBER, from 1 to 2^63 - 1, even after its beacon restarts. The time in milliseconds will do, as long as it never repeats or steps back, which could get even a doubt ignored. If no reply comes, it sends the same datagram again.
- **`above N`** ends the reply just when a request, an agreement or a doubt of either kind gets `old_number`. N is the highest NUMBER with which that same signal would be old just then. A copy of a signal that did count gets it too, so first look at the status, or after a doubt to all ask `PAIR`. To be heard, send the signal again with N + 1 or more, and keep later numbers above that. A signal of another kind, or to another vessel, may be told a higher N. If N is 2^63 - 1, no number will do for that signal until the station restarts.
- **Tags.** A reply can be delayed or duplicated, and would then look like the answer to a later question. So use a new tag for each question, and skip any reply that doesn't have it. Any command may end with the word `#TAG`, where TAG is 1 to 12 ASCII letters, of either case, or digits. Its reply then begins with the line `tag TAG`, even if the rest is an error. A last word that begins with `#` and has any other form gets only `error bad_tag`. A tag has no part in whether a signal is a copy.
- **START** is 0 if it's left out. The largest is 2^56, or 72057594037927936, and a larger one gets `error bad_number`. Only a list's last page is short.
- **An agreement** ends with REQUEST, the number of the request that it answers, so that a delayed one can't bind a later request for the other side. `PAIR` shows that number.
- **A finish** ends with REQUEST, the number of its sender's own request, which has to be below NUMBER. It clears the pair if its sender's overtake there is pending or agreed, and has that request or an earlier one. If it arrives before its request, that request gets `old_number`.
- **A doubt to all** has `*` as TO, and cancels every pending or agreed overtake that FROM is part of, even at a full station. COUNT is how many it cancelled. The outcome is `cancelled` if that's one or more, and otherwise `nothing_to_cancel`, and after either FROM is clear of everyone. But if FROM was already heard with a doubt to all of that number or a higher one, it cancels nothing, and gets `old_number`, `ended 0` and `above N`. Doubts to single vessels never make it old. Any other call sign of `*` gets `error bad_call_sign`.
- **A repeated doubt to all** therefore gets `old_number`, with one exception. A station that has no room for more vessels can't remember a new one, so that vessel's doubt to all gets `nothing_to_cancel` every time.
- **A request lapses** if it's still pending `--request-secs` after it was accepted, which is 1 to 86,400, and 120 by default. Its pair is then clear. An agreed overtake never lapses, since the vessels may still be abreast.
- **A close** is for a vessel that never sends its finish. It clears the pair if exactly that overtake is pending or agreed.
- **A row** of `ACTIVE` is a status, a space and an age in whole seconds, rounded down. That's the time since the request was accepted or, once it's agreed, since the agreement. Setting the station's clock alters neither ages nor lapses.
- **A status** is `clear A B`, `requested OVERTAKER OVERTAKEN SIDE REQUEST` or `agreed OVERTAKER OVERTAKEN SIDE REQUEST`.
- **An outcome** is `accepted NUMBER`, `cancelled NUMBER`, `finished NUMBER`, `closed NUMBER` or `ignored NUMBER REASON`, where a close's NUMBER is its REQUEST. The reason is `old_number`, `no_pending_request`, `other_request`, `nothing_to_cancel`, `nothing_to_finish`, `nothing_to_close` or `station_full`.
- **A mistake** gets `error REASON`, which is `bad_arguments`, `bad_call_sign`, `same_vessel`, `bad_number`, `not_blasts`, `unknown_pattern`, `wrong_address` or `bad_tag`. A command with a bad call sign gets `bad_call_sign` whatever else is wrong, unless it has a bad tag or the wrong number of words.

## The log
Each signal logs a line of JSON, whose `msg` is `accepted`, `ignored`, `cancelled` or `finished`, with the pair's status `before` and `after`. A doubt to all has `signal` as `doubt_to_all`. It logs a `cancelled` line for each overtake, in the order of `ACTIVE`, or else one `ignored` line with `to` as `*` and no `before` or `after`. A close logs `closed` or `ignored`, and a lapse logs `lapsed` within two seconds. Those lines give `overtaker`, `overtaken`, `request`, `before` and `after`. An `ignored` line has a `reason`. A mistake logs `rejected`.

## What's proved
These hold for any signals, closes and times in any order, within one run of the server.

- **Agreements.** An overtake is agreed only if one vessel requested that side, and the other agreed to that very request.
- **Signals and closes.** A request becomes pending, its agreement binds it, and a doubt, a finish or a close ends just the overtakes that it should. Only a signal that's old or finds the station full fails to, and it changes no status. It's proved when that happens, and that `above N` and COUNT are exact.
- **Copies and late datagrams.** A copy of a signal never changes a pair's status. No overtake stands once its overtaker has been heard with a higher-numbered request or doubt to the same vessel, or a higher-numbered doubt to all. One that was finished, closed, lapsed or cancelled never comes back.
- **Time.** A request lapses only once its time is up, and no reply shows one that was due when the station began to answer. Time never ends an agreed overtake.
- **The lists.** A page has just the overtakes that it should. An operator who reads to the end is shown exactly once each overtake that stayed on the list.
- **Datagrams.** A pattern of blasts is its one signal, or an error. A command is read as it's spelled, and is carried out only at the right address. Its reply goes to its sender, with its tag, laid out as above.
- **The log** is sent one line for each signal, close, lapse and mistake, or for each overtake that a doubt to all cancels.
- **Limits.** `--max-pairs` bounds how many pairs and vessels are kept. No index, sum or range check in the program's own code can fail.

The proofs stop at the libraries and the network. They don't say that the server keeps serving, or that a datagram arrives. No rule relies on a check at run time.

## What's only tested
- The server reads its flags, starts, serves and stops, and a restart forgets everything.
- The library's mailbox carries each command to the task that keeps the station, and the right reply back.
- A lapse is logged within two seconds even if no datagram arrives, and setting the clock doesn't alter elapsed time.
- A doubt to all takes no longer for its sender's clear pairs.
- Numbers, START, `--request-secs`, datagrams and pages keep to the limits above.
- A bad command is given the right mistake, which is proved only for `bad_tag` and `bad_call_sign`. Reasons and mistakes are worded as above.
- Each log line says what it should, and is written.

The tests include a slow model of the rules, simulated runs that lose, duplicate and reorder datagrams, and the built server with a million pairs. To check everything, run `stet prove --thorough` and then `stet test --thorough --scripts`.

## The source
A datagram passes through these files of src/, roughly from top to bottom.

| File | What it does |
|-|-|
| main.stet | Reads the flags and opens the sockets. |
| server.stet | Receives datagrams and sends their replies. |
| commands.stet, whistle.stet | Read a command, and decode its blasts. |
| owner.stet, answers.stet | Run the one task that keeps the station, and carry out each command. |
| station.stet | Holds all the pairs, and claims the rules that they always keep. |
| station/ | Has the station's parts: signals, the doubt to all, the close, lapses, the pages with their proof, and the history that claims speak of. |
| pair.stet | Has the rules for one pair. |
| old_numbers.stet | Explains which signals are old, and has the rule for a pair. |
| roster.stet, chains.stet | Keep each vessel's highest doubt to all, and linked lists of its pairs that aren't clear. |
| event_log.stet, replies.stet | Write the log's lines and the replies. |

A file's tests are in the .tests file beside it. station.tests has the slow model, and server.tests has the lossy network. The tests in src/scenes/ run the whole server on a simulated network, one subject to a file, and share the helpers in main.tests. The scripts in test/ run the built server.
