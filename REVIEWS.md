# Reviews

## 2027-01-07, at df99319

**No bug found.** Everything below was run against the built relay, on real sockets.

### What was tried
- 15,000 random requests on 60 lines, with many ties and 61 accepted declines. The queue's order,
  times to harm, suggestions and notices agreed with a model written for this review.
- Odd times, counts, call numbers and text, and requests and messages at their limits.
- Wrong tokens, repeats, a half-typed line, a silent technician, and 49 technicians switching to or
  declining one call at once.
- 200 stations, 1200 calls, 50 technicians, 200 declines by one of them and a full conversation.
  Requests averaged 3 to 5 ms.
- `kill -9` while four connections talked and during a hold, a second relay on the same data, and
  data that was cut short, reached through a link or replaced while in use. Nothing that had been
  confirmed was lost without warning. The relay carried on, refused to start or said `not_saved`.
- Not tried: changing the machine's clock, and a full disk.

### For the owner to decide
None of these goes against README.md or NOTES.md, but each could hurt a user. The worst is first.
They start from README.md's line, with tom on `CALL saw mechanical` as call 1, unless they say
otherwise.

1. **A decline hides a later danger on the same call.** Omar sends `SAFETY oil on floor`, and tom
   sends `DECLINE 2`. Omar's `SAFETY man trapped in press` then joins call 2. Tom is told nothing,
   and his `SWITCH 2` gets `not_suggested`. If he's the only technician, only the supervisors hear.
   Should a new `SAFETY` end the declines of its call?
2. **A hurt technician can be sent to help himself.** Omar sends `SAFETY press`, and tom switches to
   it and sends `SAFETY drill I am hurt`. When sue sends `DONE 2`, tom gets `CONNECTED 3`, his own
   call. Tess sends `READY` and is sent to the breakdown. The call only passes on if he says nothing
   for two minutes, or leaves it.
3. **Declining one breakdown hides those behind it,** though the ticket says "They can still be
   asked to break off for other calls". Omar sends `CALL press mechanical`, tom sends `DECLINE 2`,
   and omar sends `CALL paint mechanical in=8`. Call 3 has 0s against tom's 600s, but he gets no
   `SUGGEST`, and `SWITCH 3` is refused. This is the open question in NOTES.md.
4. **A `SAFETY` can still be refused.**
   - `SAFETY:saw man down` and `SAFETY,saw`, with no space, get `unknown_command`.
   - On a full conversation that he has already called on, tom's `SAFETY saw I am hurt` gets
     `too_much_talk`, and he stays its technician.
   - With memory full (`STET_MEMORY=64M`), `CALL` gets `not_saved`. After one operator had opened
     and canceled 971 long safety calls, so did another's first `SAFETY`, with a 500-byte message.
5. **A script that saves a conversation gets only its first 100 entries.** On a call with 503, send
   `FOLLOW 1` and `QUIT` together, or `FOLLOW 1` and then close the sending side, as `nc -N` does.
   The relay sends 100 and closes, with no sign that there were more. A client that keeps listening
   gets them all, but on an open call nothing tells it when it has.
6. **Uncounted bins make a stoppage look safer than it may be.** With no call open, `FORECAST 8h`
   takes the drill from 240s to 1200s. So a call without counts is ranked by a hopeful time, and
   `QUEUE` doesn't show that. Counts that come after the message, as in
   `CALL drill mechanical bit snapped out=0`, are taken as part of the message.
7. **A call can wait for a skill that nobody has.** Omar sends `CALL press electrical` while tess is
   away, and sue sends `QUALIFY tess mechanical`. The call goes on waiting, and neither is told.
8. **Anyone can erase the record of an accident.** After olga had placed and canceled 1000 calls,
   `FOLLOW` of an earlier, closed safety call got `no_call`.

## 2027-01-07, at 3cebff0

**One small bug.** This review looked where the last one didn't, with the built relay on real
sockets. Clock changes and a full disk were imitated, by altering that one process's system calls.

### What was tried
- The clock set back by 30s, 59s, 61s, an hour and 57 years, and forward by a century and back,
  during a hold and a time to answer. Holds, deadlines and forecasts did as README.md says.
- A disk that fills, a restart on it, and space coming back. With the reserve, a danger was still
  reported, answered and closed. Memory that had filled took calls again after a wait.
- Data saved by four earlier versions, after `kill -9` and after SIGTERM. Every call, hold, skill
  and entry came through.
- Eight stops or kills while 16 people talked, each followed by a kill during the next start, up to
  100 MB of data. All 102,435 confirmed messages were kept, and a `SAFETY` took at most 74 ms.
- 3000 people signed in while 1100 calls came and went, at about 0.1s for each call and its cancel.
- 300 strangers against 125 slots, a minute's silence, a shutdown with 20 calls in hand, and 400
  `SAFETY` requests from clients that hung up without reading. Every one of those got in.
- 205,926 counts in 30 seconds, which didn't slow the countdown, and forecasts 10,000 years ahead.
- Changing people's roles between runs.
- Not tried: a real power cut, and a network that drops without closing its connections.

### Bugs
1. **A call is accepted for a skill that only a former technician had, and nobody can be sent.**
   - Input: sue sends README.md's `LINE`, `QUALIFY tom mechanical` and
     `QUALIFY tess mechanical electrical`. Restart on the same data, with tess moved from
     `TECHNICIANS` to `OPERATORS`. Tom sends `READY`, olga sends `CALL press electrical` and
     `CALL saw mechanical`, and tom sends `PASS` of his call to `electrical`.
   - Right answer: `ERR no_skill` for the first `CALL` and for the `PASS`. NOTES.md says "A call for
     a skill that no technician has is refused, and so is a pass to one". Tess isn't just off duty.
     She signs in as `OK operator`, and her `READY` gets `not_allowed`.
   - What it did: both got `OK`. Tom was taken off the saw, and both calls waited, the press's at
     0s, with no word to sue. `CREW` listed `tess away mechanical,electrical`, and
     `QUALIFY tess welding` got `OK` too. With tess in no role at all, a call for her skill still
     got `OK`.
   - A supervisor who knows can send `QUALIFY tess`, and a test covers that, so keeping the skills
     looks deliberate. But neither README.md nor NOTES.md says that it's needed.

### For the owner to decide
The worst is first. They start from README.md's line.

1. **Two dangers can become one call, and be closed as one.** With tom and tess both free, olga
   sends `SAFETY saw guard is loose`, and omar sends `SAFETY saw a man fall off the paint gantry`.
   His first word is a station's name, so he joins call 1, and the message loses its "saw". Only
   tom is sent, and his `DONE 1 guard fixed` closes both. `SAFETY press the stop button` would be
   read in the same way.
2. **After a crash on a nearly full disk, no danger can be reported.** With 2 MB of data and 500 KB
   free, `kill -9` the relay while someone is talking, and start it again. In four tries of five,
   `SAFETY` got `not_saved`, with the reserve untouched. The storage library writes nothing until
   it has room to copy the data, and says so in the log. While nothing can be saved after a
   restart, `QUEUE` and `CREW` also show the last run's technicians as still on their calls. A
   relay that was first started on a 2 MB or 6 MB disk set no reserve aside at all. README.md
   doesn't say how much disk to keep free.
3. **A supervisor who isn't connected never learns of a safety call that's over.** Sue sends `QUIT`,
   and olga sends `SAFETY press hand caught` and `CANCEL 1`. When sue signs in again she's sent
   nothing, and no request lists the closed calls. She'd have to guess at `FOLLOW 1`.
4. **An invisible character can get a `SAFETY` refused.** A no-break space after the word, a byte
   order mark before it, or a typing slip mended with backspaces that the terminal sends on, each
   gets `unknown_command`. A no-break space after the station makes it a `?` call.
5. **A time with a space in it is cut short without warning.** `HOLD 3 1h 30m part` holds the call
   for an hour, and logs `said 30m part`.
6. **Setting the clock back changes who has been free the longest.** Tom sends `READY`, the clock
   goes back an hour, and tess, with the same skills, sends `READY`. She gets the next call.
