# Notes

## Rules that must always hold
1. No technician is sent to another kind of call while a safety call is waiting. A danger at no
   known station comes before every breakdown too, and changes no forecast.
2. Other waiting calls are taken in order of how soon they will idle the slowest machine, and of two
   that tie, the one that called first.
3. The time to harm is true: by the forecast, the slowest machine keeps working for exactly that
   long.
4. A forecast never shows a bin below empty or above full.
5. Whoever takes over an interrupted call gets everything that was said on it.
6. I'm only sent a technician who is qualified, and unless my call is held, I don't wait while one
   is free.
7. A technician has one call at a time, and is told when a worse one is waiting for them, with two
   exceptions. A call that they've declined isn't suggested to them again while they keep the call
   that they had, unless a `SAFETY` joins it. Nor is a breakdown whose turn hasn't come, because
   it's behind a waiting call which they've declined and are qualified for. No decline that was made
   before my `SAFETY` keeps anyone from being asked to come to it.
8. Reporting a danger never makes me, or leaves me, that call's technician, and I'm given no new
   call until I send `READY`.
9. My `SAFETY` is never refused for how I wrote the place or the message, within 16 KB, or for want
   of a line.
10. Nobody is sent to a held call or asked to break off for one, and every hold ends by its time. A
    safety call is never held or passed.
11. Passing, holding or resuming a call keeps its number, callers and conversation, and changes no
    forecast.
12. Declining takes no call from anyone, and changes no call's place in the queue.
13. A connection that I close in good order has first been sent every entry that it was due.

## Other rules

### The forecast
- If several machines are equally the slowest, they all count, and a stoppage does harm as soon as
  it idles any of them.
- A stoppage is timed from the bins as they stand now, as if every other station ran from here on.
  So while one stoppage idles the slowest machine, the others' times to harm stand still.
- Bins that nobody has just counted are forecast from their last counts, as if the line ran day and
  night. So on a quiet line they drift to full before the slowest machine and empty after it, which
  makes a time to harm hopeful until somebody counts them.
- If a request counts one bin twice, both counts have to fit, and the last one stands.
- A forecast carries across a restart. Setting the clock back rewinds it, as far as when the bins
  were last saved, and it runs on from there.
- The line can be described again while calls are open, if their stations stay on it. A `?` call
  stays `?` whatever line is described later.
- Counts are shown to the nearest part, and times to harm to the nearest second. Calls are ordered
  by the millisecond.

### Calls and technicians
- Every technician is qualified for a safety call.
- A call for a station and need that already has one joins that call.
- A call waits if those who have its skill are off duty. Once it's open, it stays open and can be
  joined even if nobody has the skill any more.
- Of the qualified technicians who are free, a call goes to the one that a hold released from it,
  then to the one with the fewest skills, and then to the one who has been free the longest. A
  released technician comes first only until the call is next given to anyone, even by `SWITCH`.
  Until then, a pass, another hold or a restart doesn't change that.
- A worse call is suggested to every qualified technician who has a milder one, and the first to
  switch gets it. Switching counts as answering it. Nobody is moved without agreeing.
- A suggestion of a call that's passed still stands for those who have the new skill, and isn't sent
  again.
- A call is interrupted when its technician switches, goes away, loses the skill, doesn't answer, or
  has no connection left, and when it's passed or held. It keeps its number, so it still wins ties
  against later calls.
- Any release ends a technician's declines, even if they get the same call straight back.
- A restart takes every technician off duty, and their calls go back in the queue.
- A held call has no technician, so only a supervisor can pass it, hold it again or send `DONE`.
- A request that's well formed gets the first refusal that applies:
  - for `QUALIFY`, of `no_technician` and `not_allowed`
  - for `PASS` and `HOLD`, of `not_allowed`, `no_call`, `not_yours`, `safety_call`,
    `already_called`, `no_skill` and `too_much_talk`
  - for `DECLINE`, of `not_allowed`, `not_suggested` and `too_much_talk`

### Conversations and connections
- Whoever signs in is sent the whole conversation of each open call that they would hear.
- A connection that falls behind still gets the calls that closed meanwhile. It may miss one that
  its person canceled from another connection, or had only as its technician.
- A connection stops counting as its technician's as soon as the relay reads its `QUIT` or its end,
  even while its last entries are being sent. One that reads nothing for a minute, while there's
  something to send, is reset.
- In a message, a control character becomes a space, and a byte that isn't UTF-8 becomes U+FFFD. A
  no-break space inside a message is kept, and one at either end of a `SAFETY` message is dropped.
- The conversations of the last 1000 calls to close are kept, and anyone who has signed in may read
  any conversation.

### Limits
- A line may have 200 stations, a bin 1,000,000 places, and a technician 32 skills. A pace is whole
  milliseconds, up to 24 hours. A request may have 16 KB, and a message 1000 bytes.
- Once 1000 calls are open, only safety calls can be opened.
- A conversation is full at 2000 entries. The only messages that it then takes are a new caller's
  first, a technician's answer and a closing note. A caller who has canceled can call again with no
  message, but only their first call and their first cancel are entered, even if the call has been
  passed since. The message of a `PASS`, `HOLD` or `DECLINE` doesn't count as an answer.
- Whoever has a token can fill every conversation, hold any number of connections, or push out the
  closed conversations by placing and canceling 1000 calls. A technician can make a full
  conversation longer without limit, by leaving, coming back and answering, or by passing, holding
  or declining its call.
- When memory or disk is short, a reserve is kept for each person's first report of a danger, a
  technician's answer, `READY`, `AWAY`, `SWITCH`, `CANCEL`, `DONE` and the end of a hold's time.
  Anything else may get `ERR not_saved`. A report that opens a new call is always a first report, so
  opening and closing about 1000 long ones can use the reserve up. If nothing at all can be saved, a
  hold whose time is up ends as soon as that can be.
