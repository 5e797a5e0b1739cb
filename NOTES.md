# Notes

## Open questions
None.

## Rules that must always hold
These are about one run of the server, since a restart forgets everything. A doubt may be to one vessel or to all.

1. An overtake is agreed only on the side that was requested, and only if the vessel to be overtaken agreed to that very request. An agreement with no pending request is ignored.
2. A doubt from either vessel cancels the pair's request or agreement, unless it's old. So after a doubt to all gets `cancelled` or `nothing_to_cancel`, its sender is part of no pending or agreed overtake.
3. A datagram that's duplicated or reordered never changes a pair's state twice, whatever its tag.
4. No overtake stays pending or agreed once its overtaker has been heard with a higher-numbered request or doubt to the same vessel, or a higher-numbered doubt to all.
5. An overtake that was finished, closed, lapsed or cancelled is never pending or agreed again, however its datagrams are copied or reordered.
6. A signal to one vessel, a close or a lapse changes no other pair, and a doubt to all changes only its sender's pairs. A finish, a close or a lapse never ends a later overtake.
7. No reply shows a request as pending once its time is up, but time alone never ends an agreed overtake.
8. `AGREED` shows every agreed overtake, and `ACTIVE` every pending or agreed one. Neither shows anything else.
9. A blast pattern means exactly one signal, or it's an error.
10. A reply carries the tag of the datagram that it answers, and no other.
11. A signal that's told `above N` would be old with N, and wouldn't with any higher number.
12. Each signal, close and lapse logs one line, which says what it was and what came of it. But a doubt to all that cancels overtakes logs one for each, and its COUNT is exactly how many. A lapse's line comes within two seconds, and before any later line about its pair.
13. Memory is bounded by `--max-pairs`, however many signals arrive.

## Other rules
**Which signals are old**
- Numbers are compared within a pair, so a vessel's datagrams to different vessels can arrive in any order. A request counts if its number is above those of its sender's requests, doubts and accepted agreements in that pair, so an ignored agreement doesn't hold it back. An agreement has to be above all that its sender has used there. A doubt only has to be above its sender's earlier doubts there.
- A doubt to all holds back what a doubt of that number would in each of its sender's pairs, even if it cancelled nothing, and even in pairs that are first heard later.
- A doubt holds back only its own sender's signals. The other vessel's request still becomes pending if it arrives afterwards, even if the doubt named it, though it takes a later agreement to bind it.
- A finish is remembered even if it ends nothing. It makes its sender's requests and agreements in that pair old if they're numbered REQUEST or lower, and its finishes if they name REQUEST or lower. Nothing else makes a finish old. Its own NUMBER holds nothing back, and it never holds back a doubt.
- A copy of an ignored signal is ignored too, so an agreement that arrives before its request has to be sent again with a new number. A mistake doesn't use up its number.

**Overtakes**
- A pair has one request or agreement at a time. A new request from either vessel replaces it, even for the same side, and needs an agreement of its own.
- A request numbered 2^63 - 1 can't be finished, since no NUMBER is above it. It can be closed.
- An ignored close isn't remembered, and takes no room. So if it arrives before its request, a later copy of it does close that overtake.
- Overtakes are listed in the order that their pairs were first heard. One that stays on a list while its pages are read is on exactly one page, even if it's agreed between two pages of `ACTIVE`.

**A full station**
- A pair is never forgotten, even once it's clear, so an overtake that ends makes no room. A full station ignores new pairs until it's restarted, logs a warning for each, and still serves the pairs that it has.
- A doubt to all takes no pair's room. But the station remembers its sender, for rule 4, and so takes no new vessel once it knows three for each of `--max-pairs`. That takes more than `--max-pairs` doubts to all from vessels in no pair. A pair with a new vessel then gets `station_full`. The last pair to get in may bring two new vessels, which is one over the three for each.

**Datagrams**
- A doubt may end with a request's number, which makes no difference. A request may not.
- `*` is read as TO only if the pattern is a doubt. With any other pattern, even an unknown one, it's `bad_call_sign`.
- Five or six words is the right number for any `SIGNAL` with a bad call sign. So it gets `bad_call_sign` even if its pattern needs a REQUEST that it lacks, or the reverse.
- Only the last word can be a tag. An earlier word that begins with `#` is an argument, so `AGREED #a #b` gets `tag b` and `error bad_number`.
- A datagram that doesn't begin with a command gets no reply, and isn't logged, even if it ends with a tag, good or bad.
- A datagram that's too long gets no reply either. It logs a warning, at most once an hour for the whole server, which doesn't say who sent it.

**Under strain**
- The log may drop lines rather than hold up the vessels. It logs how many, if it recovers.
- Anyone who can reach the vessels' address can use up a vessel's numbers, or fill the station with made-up pairs or vessels. Each mistake that they send logs up to 3 KB, at any rate, and no line gives a sender's address.
- If the server is held up, as by SIGSTOP, it lapses and logs all that fell due before it answers again. That takes about 2 s for a million requests.
- A doubt to all takes no longer for its sender's clear pairs, however many there are. Cancelling a million overtakes holds up other replies for 2 to 3 s, and other pairs' `lapsed` lines may come among its own. Its lines come in one burst, so a slow pipe can drop some if there are more than about 5,000.
- A page looks through the pairs until it has its 16 or 12 overtakes, which takes about 14 ms for a million pairs with few on the list. An operator who then asks without a pause slows the vessels to some 40 signals a second.
