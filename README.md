# Which Station Gets Help

A factory help line. A supervisor describes the production line, operators call when a station
stops, and the relay connects qualified technicians in order of how soon each stoppage will starve
or block the line's slowest machine. Safety calls come first. The relay carries each conversation,
and suggests breaking off when something worse arrives.

It speaks lines of text over TCP, so `nc` will do as a client.

## Running it

    stet build
    export SUPERVISORS=sue:sue-0123456789abcdef
    export TECHNICIANS=tess:tess-0123456789abcdef,tom:tom-0123456789abcdef
    export OPERATORS=olga:olga-0123456789abcdef
    tmp/main --listen 127.0.0.1:7400 --data data

Each variable lists `name:token` pairs. For real use, make each token with `openssl rand -hex 16`.
Nothing is encrypted, so keep the relay on a network that you trust. The line, the skills, the calls
and their conversations are saved in the data folder.

Only the people now in `TECHNICIANS` count as having a skill, are listed by `CREW`, or can be named
in `QUALIFY`. A former technician's skills are kept, and count again if they're put back.

**Give tokens only to people you trust.** There are no quotas, so one person can fill the relay's
memory, with over 4 GB of talk. While it's full, breakdowns can't be reported. A reserve is kept for
safety calls, but someone who keeps opening and canceling those can use that up too.

**Time goes by the machine's clock.** Setting it forward runs the forecast ahead by that much, as if
the time had passed, so have the bins counted again. It also uses up the two minutes of a technician
who hasn't answered yet, who then goes off duty, and the time of every hold. Setting it back leaves
a hold with at most the time that it was given. Setting it back by under a minute can stretch the
two minutes by as much.

## A first call

Run `nc 127.0.0.1 7400` in three terminals, and type the lines marked `>`. The supervisor gives each
station's time per part, and between them each bin's count and capacity:

    > HELLO sue sue-0123456789abcdef
    OK supervisor
    > LINE saw 20s 6/10 drill 30s 4/20 press 1m 5/8 paint 30s
    OK
    > QUALIFY tom mechanical
    OK

A technician goes on duty:

    > HELLO tom tom-0123456789abcdef
    OK technician
    > READY
    OK
    DUTY on

The operator calls about the drill, which has 9 parts ready for the press. That's nine minutes. Then
paint stops with 7 of 8 places taken in its input bin, which will block the press in one:

    > HELLO olga olga-0123456789abcdef
    OK operator
    > CALL drill mechanical out=9 the bit snapped
    OK 1
    …
    > CALL paint mechanical in=7 the nozzle is clogged
    OK 2
    …

The technician sees this, and breaks off. Call 1 goes back in the queue with its conversation:

    CONNECTED 1 drill mechanical 540s
    LOG 1 2027-01-07T09:00:00.000Z olga called drill mechanical
    LOG 1 2027-01-07T09:00:00.000Z olga said the bit snapped
    LOG 1 2027-01-07T09:00:00.000Z tom joined
    SUGGEST 2 paint mechanical 60s
    > SWITCH 2
    OK
    LOG 1 2027-01-07T09:00:20.000Z tom left switched
    RELEASED 1
    CONNECTED 2 paint mechanical 55s
    …

## The protocol

The first line is `HELLO name token`. Each later request gets `OK`, or `ERR word explanation`. A
listing is `OK n` and then n lines. A refused request changes nothing, except that after
`ERR unsure` it may have been saved. Names are up to 32 lower-case letters, digits, `-` and `_`.

| Request | From | What it does |
|-|-|-|
| `LINE station pace count/capacity station pace …` | a supervisor | Describes the line, first station to last |
| `QUALIFY technician skill …` | a supervisor | Replaces a technician's skills |
| `CALL station skill [in=N] [out=N] [message]` | anyone | Reports a stoppage, with the counts of the station's two bins. The reply is `OK call` |
| `SAFETY [station] [message]` | anyone | Reports a danger, as described below. The reply is `OK call` |
| `COUNT station [in=N] [out=N]` | anyone | Corrects the counts, which are otherwise forecast |
| `SAY call message` | its callers, its technician or a supervisor | Speaks on a call |
| `CANCEL call` | its callers | Leaves a call, which closes when its last caller has left |
| `DONE call [message]` | its technician or a supervisor | Closes a call |
| `PASS call skill [message]` | its technician or a supervisor | Changes the skill that a call needs, and releases its technician |
| `HOLD call time [message]` | its technician or a supervisor | Sets a call aside for 1s to 168h, and releases its technician |
| `RESUME call` | anyone | Ends a hold |
| `READY`, `AWAY` | a technician | Goes on duty, or off |
| `SWITCH call` | a technician | Breaks off for the call that's suggested |
| `DECLINE call [message]` | a technician | Turns down the call that's suggested, and keeps their own |
| `FOLLOW call` | anyone | Sends a conversation from its start, and on until the call closes |
| `QUEUE` | anyone | Lists the open calls in order: `call station need time-to-harm`, then `waiting`, `with name` or `held time-left` |
| `FORECAST [time]` | anyone | Lists the line now, or that far ahead if no call opens or closes: `station name pace running\|stopped time-to-harm` and `bin count/capacity` |
| `CREW` | anyone | Lists the technicians: `name away\|free\|call=N skill,skill` |
| `QUIT` | anyone | Disconnects, after sending every entry that's due |

These lines can arrive at any time, except inside a listing:

| Notice | Meaning |
|-|-|
| `LOG call time name event` | The event is `called station need`, `said message`, `joined`, `left why`, `passed skill`, `held time`, `resumed`, `hold_expired`, `declined`, `canceled` or `closed`. You hear the calls that you placed, have or follow, and supervisors hear every safety call and every call that has been held |
| `DUTY on`, `DUTY off` | You're on duty, or no longer are |
| `CONNECTED call station need time-to-harm` | The call is yours, and its whole conversation follows. **Answer with `SAY` within two minutes,** or you go off duty and it passes on |
| `RELEASED call` | It's no longer yours, and any suggestion has lapsed |
| `SUGGEST call station need time-to-harm` | A worse call is waiting. `SWITCH` to it, `DECLINE` it, or carry on |
| `WITHDRAWN call` | That suggestion no longer stands |
| `BYE why` | The relay is closing the connection |

When a client sends `QUIT` or closes its sending side, the relay first sends every entry that the
connection was due by then, ahead of `QUIT`'s `OK`. So a script can save a conversation by sending
`HELLO`, `FOLLOW 1` and `QUIT` together. A client that doesn't read holds up nobody else.

## Reporting a danger

People type badly in an emergency. So a request is a `SAFETY` if, starting at its first letter from
a to z, it spells `safety` in any capitals. What's before that is ignored, and any of `,.:;!?`
straight after it is skipped, so `SAFETY:saw` and `*safetysaw` both work. **A misspelled `SAFETY`,
such as `SAFTEY`, is refused,** and nobody is sent.

In the rest, a tab or a no-break space separates words as a space does. Capitals, and any of
`,.:;!?` at the end, are ignored in the word after `SAFETY`. A message over 1000 bytes is cut to the
whole characters that fit. Other requests get none of this.

If the word after `SAFETY` is then a station's name, the call is for that station. **The relay
guesses no further.** If that word is misspelled, is anything else or is missing, or if there's no
line yet, the call's place is `?`, and all the text after `SAFETY` is its message. So
`SAFETY man down by the saw` is a `?` call, and doesn't stop the saw.

A `?` call is a safety call like any other, and takes its turn among them by arrival. It stops no
station, and its time to harm is shown as `none`, as in `CONNECTED 2 ? safety none`. Your repeats
join your own `?` call, but different people's are separate, since they may be different dangers.

A technician who sends `SAFETY` may be hurt, so they go off duty, as by `AWAY`, and somebody else is
sent. They hear the call and speak on it as its caller, until `READY` brings them back. A
technician who has a different safety call keeps it, and goes off duty when they're released from it
for any reason, even if the call that they placed has closed. If they've sent `READY` since their
last `SAFETY`, they stay on duty.

## Declining to break off

`DECLINE 2 two minutes from done` turns down a suggestion, and tells the people on that call. The
technician keeps their own call, and still has to answer it if they haven't. They don't join or hear
the declined call, which keeps its place in the queue and is still suggested to others. It isn't
suggested to them again until they've been released from their own call, or a `SAFETY` joins it.

**Every accepted `SAFETY` that joins a call ends all declines of that call,** whoever sends it, with
a message or without. It can then be declined afresh. Declines of other calls stand, and `SAY` and
`CALL` end none.

They can still be asked to break off for other calls, but **declining lets no breakdown jump the
queue.** While a declined call is waiting and they're qualified for it, no breakdown that's behind
it is suggested to them. A safety call can be declined too, and any other safety call is then
suggested.

A full conversation takes a `DECLINE`, but no message with it.

## Passing and holding a call

When a fault turns out to be another trade's, `PASS 1 electrical the motor is dead` puts the call
back in the queue under that skill, with its number, callers and conversation. Its technician is
free from then, and may get it again if they have the skill. A `CALL` for the old skill opens a new
call. A pass is refused if the station already has a call for the new skill, or nobody has that
skill.

When a call has to wait for a part, `HOLD 1 20m seal on order` sets it aside and frees its
technician. It stays open and its station stays stopped, but it's given and suggested to nobody.
People can still speak on it, join it, cancel it, close it and pass it, and another `HOLD` starts
its time again. The hold ends with a `RESUME`, or by itself within two seconds after its time, which
runs on while the relay is down. The call then waits like any other, with its old number. If the
hold released a technician, they come first the next time it's given out, but it never waits for
them.

A safety call can't be passed or held. A full conversation takes these commands, but no message with
them.

## How a stoppage is timed

Parts flow evenly, and each station works at its own pace unless it's stopped, starved or blocked.
A stoppage before the slowest machine can last until that machine has used every part between them.
One after it can last until that machine has filled every free place between them. A stoppage of the
slowest machine itself has no time at all. NOTES.md has the finer rules.

## What's proved

**Forecasts**

- A forecast never has a bin below empty or above its capacity, however far ahead it looks. Each bin
  gains just what the station before it can make in that time, and loses what the next can take.
- A forecast runs on from when the bins were last saved, and stops just the stations that have open
  calls. Opening or closing a station's call saves the bins as they're forecast for that moment, so
  a stoppage isn't backdated. That the bins aren't wrongly reset at other times is only tested.
- Placing, joining or closing a `?` call changes no forecast.
- The time to harm is exact, by the forecast. The slowest machines work without a pause until the
  first stopped station's time runs out, and no longer. Until then, each stopped station's time
  counts down with the clock.
- A count is accepted exactly when the station has that bin and the bin can hold that many. It lands
  in that bin, and the others keep their forecasts.

**Who gets help**

- The queue has every open call once, with its own station's time to harm, or none for a `?` call.
  Safety calls come first, and the others go by time to harm. Ties, and safety calls, go by arrival.
- After every change, no call waits while a qualified technician is free. A held call doesn't count
  as waiting, here or below. A call has at most one technician, and they're qualified for it.
- While a safety call waits, nobody is sent to a breakdown or asked to break off for one. Everyone
  who has a breakdown has a safety call suggested to them, unless they've declined all that wait.
- Nobody is given a call while one that's ahead of it, and that they're qualified for, is left
  waiting. The one exception is going to a safety call past an earlier one that they declined.
- A technician on a breakdown is asked to break off exactly when a worse call that they're qualified
  for is waiting, and it's the first such call. Worse means a safety call, or less time to harm. The
  exceptions are under "Declining to break off". This holds after each command, and after each
  *round*, which is the check that the relay makes by itself once a second.
- However many calls are open, and whether or not there's a line, a safety call is accepted. It's
  for the station that it names if that's on the line, and otherwise for `?`. Only someone who has
  already placed it can be refused, for adding to a conversation that's full. Finding the station's
  name and the message in what was typed is only tested.
- Just after a `SAFETY` is accepted, its sender isn't that call's technician. They're off duty,
  unless they had a different safety call, which they keep. Apart from that, neither `SAFETY` nor
  `CALL` puts anyone on duty or takes them off.
- Once someone has reported a danger, they're given no new call until they send `READY`, and are off
  duty as soon as they have none. **After `READY` they can be sent to their own call.** That a
  `READY` keeps them on duty when their call ends is only tested.
- No call is opened for a skill, or passed to one, unless one of the technicians has it. That those
  are the people now in `TECHNICIANS` is only tested.
- A call stays open until a `DONE` or a `CANCEL` that names it. Who may close it, and that a
  `CANCEL` leaves it open and unchanged for its other callers, is only tested.
- After each round, no deadline to answer is overdue or more than two minutes away, and the forecast
  isn't waiting for a time in the future. That holds whatever the clock has done, except that
  setting it back by under a minute can delay both by as much. That a technician is given a
  deadline, and loses the call by missing it, is only tested.

**Declining**

- A call that a technician has declined isn't suggested to them again until they're released from
  their own, or a `SAFETY` joins it. It then stops counting as declined, and nothing but their own
  `DECLINE` makes a call count so.
- Just after a `SAFETY` is accepted, either its call has a technician, or everyone on duty has a
  safety call or has one suggested to them, whatever they'd declined. That may be an earlier one.
- A `DECLINE` leaves every technician with the call that they had, and changes no call's number,
  callers, skill or hold, and no forecast. So every call keeps its place in the queue.

**Passing and holding**

- After every change, nobody has a held call or has one suggested to them, and no safety call is
  held or passed.
- A `PASS`, `HOLD` or `RESUME` that's accepted keeps the call's number, station, callers and
  conversation, and changes no forecast.
- A call that's passed needs the skill that was named, and waits its turn even for the technician
  who had it. Nothing else changes what a call needs, though for `CANCEL` and `DONE` that's only
  tested.
- A hold is timed from its last `HOLD`. `RESUME` ends it, and no other command touches it unless the
  call closes.
- Each round ends just the holds whose time is up, and leaves none with more time than it was given.
  That a round comes every second, and reads the clock rightly, is only tested.

**Conversations**

- Nothing is ever changed or removed in an open call's conversation, and it has no gaps.
- Only a call's callers, its technician and supervisors can `SAY` anything on it. Until its
  conversation is full, what they say is accepted, and goes at the end.
- A technician who is given a call is told so, and is sent its conversation from the beginning, with
  no entry skipped. That the entries are in order and not repeated, and that a call which was lost
  and given back counts as new, is only tested.

**Where the proofs stop.** They don't cover reading a request, or writing the lines that go out. For
counts, `SAY`, and saving the bins when a call opens or closes, they cover just the step that does
the job. That each such request reaches that step, and isn't wrongly refused first, is only tested.

They say nothing of a request that panics or can't be saved, so even a `SAFETY` can be refused when
memory or disk is full. They assume that the storage library works as it says, and that nothing else
has edited the data folder.

Three of the rules are also checked on every change, and nothing is saved if one is broken. An
open call's conversation is only added to, a call has at most one technician, and they're qualified
for it.

## What's only tested

- Parsing, sign-in, the other permissions and limits, that each request is carried out with the
  station, counts and time that it came with, and the text of replies and notices.
- That the message sent with a `SAFETY`, `CALL`, `DONE`, `PASS`, `HOLD` or `DECLINE` gets into the
  conversation.
- Which of several free technicians gets a call, that a suggested `SWITCH` is accepted, that `DONE`,
  `CANCEL`, `AWAY` and `QUALIFY` take effect, and that a technician who has gone is taken off duty.
- Which `PASS`, `HOLD` and `RESUME` requests are accepted, what they and a hold's end log, and that
  the technician whom a hold released comes first next time.
- Which `DECLINE` requests are accepted, what they log, and that one doesn't count as an answer.
- That a person's repeats reach their own `?` call and nobody else's.
- Telling technicians of suggestions, including one that comes back after a decline, and what
  callers, followers and supervisors hear.
- That a connection which closes in good order is first sent every entry that it was due.
- That `CREW` and `QUALIFY` leave out a former technician, whose skills are kept.
- That confirmed messages and holds survive crashes, power failures and a full disk, as does a
  decline's entry, and that people who act at the same moment don't get in each other's way.
- That a danger can still be reported and answered when memory is full.

Random shifts compare the replies, the bins, the holds and the queue with a slow model, which finds
each time to harm by stopping the station and watching. After every step they check the rules in
NOTES.md against the lines that each person was sent, with some connections stalled.
