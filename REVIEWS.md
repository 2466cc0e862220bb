# Reviews

## 2027-01-07, at df99319

**No bug found.** Everything below was run against the built relay, on real sockets.

### What was tried
- 15,000 random requests on 60 lines, with many ties and 61 accepted declines. The queue's order,
  times to harm, suggestions and notices agreed with a model written for this review.
- Odd times, counts, call numbers and text, and requests and messages at their limits.
- Wrong tokens, repeats, a half-typed line, a silent technician, and 49 technicians switching to or
  declining one call at once.
- 200 stations, 1200 calls, 50 technicians, 200 declines by one of them and a full conversation.
  Requests averaged 3 to 5 ms.
- `kill -9` while four connections talked and during a hold, a second relay on the same data, and
  data that was cut short, reached through a link or replaced while in use. Nothing that had been
  confirmed was lost without warning. The relay carried on, refused to start or said `not_saved`.
- Not tried: changing the machine's clock, and a full disk.

### For the owner to decide
None of these goes against README.md or NOTES.md, but each could hurt a user. The worst is first.
They start from README.md's line, with tom on `CALL saw mechanical` as call 1, unless they say
otherwise.

1. **A decline hides a later danger on the same call.** Omar sends `SAFETY oil on floor`, and tom
   sends `DECLINE 2`. Omar's `SAFETY man trapped in press` then joins call 2. Tom is told nothing,
   and his `SWITCH 2` gets `not_suggested`. If he's the only technician, only the supervisors hear.
   Should a new `SAFETY` end the declines of its call?
2. **A hurt technician can be sent to help himself.** Omar sends `SAFETY press`, and tom switches to
   it and sends `SAFETY drill I am hurt`. When sue sends `DONE 2`, tom gets `CONNECTED 3`, his own
   call. Tess sends `READY` and is sent to the breakdown. The call only passes on if he says nothing
   for two minutes, or leaves it.
3. **Declining one breakdown hides those behind it,** though the ticket says "They can still be
   asked to break off for other calls". Omar sends `CALL press mechanical`, tom sends `DECLINE 2`,
   and omar sends `CALL paint mechanical in=8`. Call 3 has 0s against tom's 600s, but he gets no
   `SUGGEST`, and `SWITCH 3` is refused. This is the open question in NOTES.md.
4. **A `SAFETY` can still be refused.**
   - `SAFETY:saw man down` and `SAFETY,saw`, with no space, get `unknown_command`.
   - On a full conversation that he has already called on, tom's `SAFETY saw I am hurt` gets
     `too_much_talk`, and he stays its technician.
   - With memory full (`STET_MEMORY=64M`), `CALL` gets `not_saved`. After one operator had opened
     and canceled 971 long safety calls, so did another's first `SAFETY`, with a 500-byte message.
5. **A script that saves a conversation gets only its first 100 entries.** On a call with 503, send
   `FOLLOW 1` and `QUIT` together, or `FOLLOW 1` and then close the sending side, as `nc -N` does.
   The relay sends 100 and closes, with no sign that there were more. A client that keeps listening
   gets them all, but on an open call nothing tells it when it has.
6. **Uncounted bins make a stoppage look safer than it may be.** With no call open, `FORECAST 8h`
   takes the drill from 240s to 1200s. So a call without counts is ranked by a hopeful time, and
   `QUEUE` doesn't show that. Counts that come after the message, as in
   `CALL drill mechanical bit snapped out=0`, are taken as part of the message.
7. **A call can wait for a skill that nobody has.** Omar sends `CALL press electrical` while tess is
   away, and sue sends `QUALIFY tess mechanical`. The call goes on waiting, and neither is told.
8. **Anyone can erase the record of an accident.** After olga had placed and canceled 1000 calls,
   `FOLLOW` of an earlier, closed safety call got `no_call`.
