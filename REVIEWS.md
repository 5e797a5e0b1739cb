# Reviews

## 2027-01-07, at ba835b3
No bug was found. All of this was tried on the built server:
- 160,000 random signals and doubts to all, copied and reordered, with `--max-pairs` from 1 to 50. Every reply, `ACTIVE` list and log line agreed with a separate model.
- `*` in each place and with each pattern, call signs that look like commands or patterns, control bytes, bad UTF-8, empty datagrams, 512 and 513 bytes, the largest number and START, the wrong address, IPv6 and a restart.
- Four callers at once, with 600,000 tagged signals, while requests lapsed. Each overtake was logged once as cancelled or lapsed, and the COUNTs added up to the log's.
- One doubt that cancelled a million overtakes. It took 1.5 s, and a file got every line, even with a SIGTERM partway through.
- Floods of five kinds of datagram, a SIGSTOP past a lapse, and a log that was full or never read. Operators were answered during the floods, and the lapse came on time.

### For the owner to decide
These follow README.md or NOTES.md, so they aren't bugs, but each could hurt a user. The worst come first. "Agree 7" is `SIGNAL ADA BEA 7 LLS` and then `SIGNAL BEA ADA 1 LSLS 7`.

1. **One datagram can silence a vessel until a restart.** After `SIGNAL ADA * 9223372036854775807 SSSSS`, forged or from a beacon whose clock is wrong, ADA's requests, agreements and doubts to anyone get `old_number`. Before doubts to all, that took a datagram for each pair. No operator's command undoes it.
2. **A doubt to all doesn't tell its sender whether it's now clear.** Send `SIGNAL ADA BEA 10 SSSSS`, `SIGNAL ADA BEA 11 LLS`, `SIGNAL BEA ADA 1 LSLS 11` and `SIGNAL CY ADA 1 LLS`. A late `SIGNAL ADA * 1 SSSSS` gets `cancelled 1 / ended 1`, though ADA and BEA stay agreed. And `old_number / ended 0` goes both to a copy of a doubt that worked and to one that came too late. README.md says that the status tells those apart, but this reply has none.
3. **A restart can bring back a cancelled overtake.** Agree 7, send `SIGNAL ADA * 8 SSSSS` and restart. Late copies of the first two datagrams make the pair agreed again. Overtakes that were really under way are forgotten.
4. **A slow pipe loses log lines, so the log may not name each cancelled overtake.** After `ended 20000`, a Python reader had 8,091 `cancelled` lines, and a line that counted the rest. It lost none of 5,000, and `cat` lost none of 200,000. A stranger can cause this too: among 5,000 mistakes of 3 KB each, a shell's `read` loop got 11 of 100 `accepted` lines.
5. **A full station stays full, even with nothing under way.** With `--max-pairs 1`, agree 7 and cancel it, and `SIGNAL CY DI 1 LLS` gets `station_full`. With `--max-pairs 2`, six vessels' doubts to all do the same to a station that has no pair at all.
6. **A late doubt cancels an overtake that was agreed after it was sent.** Agree 7, and `SIGNAL ADA BEA 6 SSSSS` gets `cancelled 6`. A late doubt to all does the same. The pair is then clear while the vessels may be abreast, and BEA isn't told. README.md's warning names only the replaced agreement that lapses.
7. **A doubt to all misses another vessel's request that's still on its way.** After `SIGNAL ADA * 9 SSSSS`, a delayed `SIGNAL BEA ADA 1 LLS` is pending until it lapses, and a copy of the doubt doesn't cancel it. An agreement that ADA sent before its doubt can't bind it.
8. **One operator can slow every vessel.** With a million pending pairs, asking `AGREED` without a pause left the vessels' address about 120 replies a second.

## 2027-01-07, at a833266
No bug was found. This review looked where the one above didn't, again on the built server:
- 320,000 random commands, lost, copied and reordered, with finishes, closes, real lapses and both lists among them. Every reply, page, age and log line agreed with a separate model.
- 38,000 agreements sent within 0.2 ms of their requests' lapse. Each either bound, or was ignored and had one `lapsed` line. Floods of empty and too-long datagrams didn't delay a lapse.
- Both lists read to the end over 300,000 pairs, with the longest call signs, numbers and tag, and a close between pages. Nothing was missed or repeated, and the largest page was 1,177 bytes.
- Memory at a million pairs, with short and 16-letter call signs, padded datagrams and seven million signals. It stayed within 4% of README.md's figures.
- The flags' limits, one address for both sockets, a second server on a port that's taken, callers that leave before their reply, and README.md's examples.
- A log that went to a stalled pipe, terminal or socket, or was closed or truncated. No reply took much over 0.25 s. SIGTERM while busy and SIGKILL, 30 times each, lost no answered signal's line from a file.
- Numbers past 2^53 and 2^64, leading zeros, other scripts' digits, odd spaces, two commands in one datagram, and JSON inside a mistake.

Listening on every interface wasn't tried, since servers here have to stay on the loopback address.

### For the owner to decide
These too follow README.md or NOTES.md, and the worst come first. The eight above still stand.

1. **A stranger can hold up real doubts with a trickle of datagrams.** Send `SIGNAL X V1 1 SSSSS` and so on for 999,000 made-up vessels, which takes 9 s. Then send `SIGNAL X * NUMBER SSSSS` with rising numbers for 10 s. At 200 a second, BEA's doubt just afterwards took 27 s to be answered. At 500 a second it was lost. Both times `AGREED` answered as usual, and still showed BEA's overtake as agreed 5 s after the doubt. From a vessel in no pair, 500 a second did no harm.
2. **An agreement that arrives before its request is lost, even if it's sent again.** Send `SIGNAL BEA ADA 1 LSLS 7` and then `SIGNAL ADA BEA 7 LLS`. A copy of the agreement gets `old_number`. Unless BEA signals with a new number in time, the request lapses, and an overtake that both vessels agreed on is on neither list. One reordering is enough.
3. **Anyone at the vessels' address can forge an agreement, or hide a real one.** `PAIR ADA BEA` gives them the request's number. `SIGNAL BEA ADA 1 LSLS 7` then binds it, or `SIGNAL ADA BEA 8 LSSL 7` takes it off the lists as an ordinary `finished`. No log line says where a signal came from.
4. **A beacon whose numbers start again can't sound a doubt.** After `SIGNAL ADA BEA 500 SSSSS`, `SIGNAL BEA ADA 1 LLS` and `SIGNAL ADA BEA 501 LSLS 1`, both `SIGNAL ADA BEA 1 SSSSS` and `SIGNAL ADA * 2 SSSSS` get `old_number`, and the overtake stays agreed. They're logged at `info`, as harmless copies are, and no reply says which number would count.
5. **A doubt is refused for a slip in a part that makes no difference.** Agree 7. `SIGNAL BEA ADA 2 SSSSS 0`, as from a beacon that sends 0 for no request, gets `error bad_number`, and `SIGNAL BEA ADA 2 SSSSS #my-tag` gets `error bad_tag`. The overtake stays agreed.
