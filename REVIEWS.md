# Reviews

## 2027-01-07, at ba835b3
No bug was found. All of this was tried on the built server:
- 160,000 random signals and doubts to all, copied and reordered, with `--max-pairs` from 1 to 50. Every reply, `ACTIVE` list and log line agreed with a separate model.
- `*` in each place and with each pattern, call signs that look like commands or patterns, control bytes, bad UTF-8, empty datagrams, 512 and 513 bytes, the largest number and START, the wrong address, IPv6 and a restart.
- Four callers at once, with 600,000 tagged signals, while requests lapsed. Each overtake was logged once as cancelled or lapsed, and the COUNTs added up to the log's.
- One doubt that cancelled a million overtakes. It took 1.5 s, and a file got every line, even with a SIGTERM partway through.
- Floods of five kinds of datagram, a SIGSTOP past a lapse, and a log that was full or never read. Operators were answered during the floods, and the lapse came on time.

### For the owner to decide
These follow README.md or NOTES.md, so they aren't bugs, but each could hurt a user. The worst come first. "Agree 7" is `SIGNAL ADA BEA 7 LLS` and then `SIGNAL BEA ADA 1 LSLS 7`.

1. **One datagram can silence a vessel until a restart.** After `SIGNAL ADA * 9223372036854775807 SSSSS`, forged or from a beacon whose clock is wrong, ADA's requests, agreements and doubts to anyone get `old_number`. Before doubts to all, that took a datagram for each pair. No operator's command undoes it.
2. **A doubt to all doesn't tell its sender whether it's now clear.** Send `SIGNAL ADA BEA 10 SSSSS`, `SIGNAL ADA BEA 11 LLS`, `SIGNAL BEA ADA 1 LSLS 11` and `SIGNAL CY ADA 1 LLS`. A late `SIGNAL ADA * 1 SSSSS` gets `cancelled 1 / ended 1`, though ADA and BEA stay agreed. And `old_number / ended 0` goes both to a copy of a doubt that worked and to one that came too late. README.md says that the status tells those apart, but this reply has none.
3. **A restart can bring back a cancelled overtake.** Agree 7, send `SIGNAL ADA * 8 SSSSS` and restart. Late copies of the first two datagrams make the pair agreed again. Overtakes that were really under way are forgotten.
4. **A slow pipe loses log lines, so the log may not name each cancelled overtake.** After `ended 20000`, a Python reader had 8,091 `cancelled` lines, and a line that counted the rest. It lost none of 5,000, and `cat` lost none of 200,000. A stranger can cause this too: among 5,000 mistakes of 3 KB each, a shell's `read` loop got 11 of 100 `accepted` lines.
5. **A full station stays full, even with nothing under way.** With `--max-pairs 1`, agree 7 and cancel it, and `SIGNAL CY DI 1 LLS` gets `station_full`. With `--max-pairs 2`, six vessels' doubts to all do the same to a station that has no pair at all.
6. **A late doubt cancels an overtake that was agreed after it was sent.** Agree 7, and `SIGNAL ADA BEA 6 SSSSS` gets `cancelled 6`. A late doubt to all does the same. The pair is then clear while the vessels may be abreast, and BEA isn't told. README.md's warning names only the replaced agreement that lapses.
7. **A doubt to all misses another vessel's request that's still on its way.** After `SIGNAL ADA * 9 SSSSS`, a delayed `SIGNAL BEA ADA 1 LLS` is pending until it lapses, and a copy of the doubt doesn't cancel it. An agreement that ADA sent before its doubt can't bind it.
8. **One operator can slow every vessel.** With a million pending pairs, asking `AGREED` without a pause left the vessels' address about 120 replies a second.
