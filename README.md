# Which Station Gets Help

This is a help line for a factory. When several stations stop at once, it sends technicians first to
the one whose stoppage will soonest leave the line's slowest machine idle. That's called the
stoppage's *time to harm*. Safety calls come before all of them.

A supervisor describes the production line, and operators call when a station stops. The server,
which is called the *relay*, connects each call to a qualified technician and carries their
conversation. It suggests breaking off when something worse arrives.

## A first call

Build the relay, say who may sign in, and start it. The example needs an empty data folder.

    stet build
    export SUPERVISORS=sue:sue-0123456789abcdef
    export TECHNICIANS=tess:tess-0123456789abcdef,tom:tom-0123456789abcdef
    export OPERATORS=olga:olga-0123456789abcdef
    tmp/main --listen 127.0.0.1:7400 --data data

The relay speaks lines of text over TCP. Run `nc 127.0.0.1 7400` in three more terminals, one for
each person, and type the lines marked `>`, without that mark.

Sue, the supervisor, describes the line. She gives each station's time per part, and between the
stations each bin's count and capacity. The press is the slowest machine.

    > HELLO sue sue-0123456789abcdef
    OK supervisor
    > LINE saw 20s 6/10 drill 30s 4/20 press 1m 5/8 paint 30s
    OK
    > QUALIFY tom mechanical
    OK

Tom, a technician, goes on duty.

    > HELLO tom tom-0123456789abcdef
    OK technician
    > READY
    OK
    DUTY on

Olga, an operator, calls about the drill. It has 9 parts ready for the press, which will last nine
minutes. Then she calls about paint. Its input bin has 7 of 8 places taken, so it will block the
press in one minute.

    > HELLO olga olga-0123456789abcdef
    OK operator
    > CALL drill mechanical out=9 the bit snapped
    OK 1
    LOG 1 2027-01-07T09:00:00.000Z olga called drill mechanical
    LOG 1 2027-01-07T09:00:00.000Z olga said the bit snapped
    LOG 1 2027-01-07T09:00:00.000Z tom joined
    > CALL paint mechanical in=7 the nozzle is clogged
    OK 2
    LOG 2 2027-01-07T09:00:10.000Z olga called paint mechanical
    LOG 2 2027-01-07T09:00:10.000Z olga said the nozzle is clogged

Tom is given the first call, and then is asked to break off for the second. Switch within two
minutes of the first call, since a technician who says nothing for that long goes off duty. Call 1
then goes back in the queue with its conversation.

    CONNECTED 1 drill mechanical 540s
    LOG 1 2027-01-07T09:00:00.000Z olga called drill mechanical
    LOG 1 2027-01-07T09:00:00.000Z olga said the bit snapped
    LOG 1 2027-01-07T09:00:00.000Z tom joined
    SUGGEST 2 paint mechanical 60s
    > SWITCH 2
    OK
    LOG 1 2027-01-07T09:00:20.000Z tom left switched
    RELEASED 1
    CONNECTED 2 paint mechanical 50s
    LOG 2 2027-01-07T09:00:10.000Z olga called paint mechanical
    LOG 2 2027-01-07T09:00:10.000Z olga said the nozzle is clogged
    LOG 2 2027-01-07T09:00:20.000Z tom joined

Olga hears that he has moved.

    LOG 1 2027-01-07T09:00:20.000Z tom left switched
    LOG 2 2027-01-07T09:00:20.000Z tom joined

Two kinds of value depend on the clock. Each `LOG` line has the date and time of its event. A time
to harm counts down from its call, so the `50s` is what's left when Tom switches ten seconds later.
The `540s` and `60s` are sent as the calls arrive, so you should see those as shown.

## Running it in a factory

Each of the three variables lists `name:token` pairs. Make each token with `openssl rand -hex 16`.
Nothing is encrypted, so keep the relay on a network that you trust. The line, the skills, the calls
and their conversations are saved in the data folder.

Only the people now in `TECHNICIANS` count as having a skill, are listed by `CREW`, or can be named
in `QUALIFY`. A former technician's skills are kept, and count again if they're put back.

**Give tokens only to people you trust.** There are no quotas, so one person can fill the relay's
memory, with over 4 GB of talk. While it's full, breakdowns can't be reported. A reserve is kept for
safety calls, but someone who keeps opening and canceling those can use that up too.

**Keep plenty of disk free.** The storage library's guide (`stet doc STORE.limits`) asks for a disk
with five times the size of the data, or twelve times if the data is rewritten without a pause.
After a crash with less free space than the data takes, even a `SAFETY` may get `ERR not_saved`.

**Time goes by the machine's clock.** Setting it forward runs the forecast ahead by that much, as if
the time had passed, so have the bins counted again. It also uses up the two minutes of a technician
who hasn't answered yet, who then goes off duty, and the time of every hold. Setting it back leaves
a hold with at most the time that it was given. Setting it back by under a minute can stretch the
two minutes by as much.

## The protocol

The first line is `HELLO name token`. Each later request gets `OK`, or `ERR word explanation`. A
listing is `OK n` and then n lines. A refused request changes nothing, except that after
`ERR unsure` it may have been saved. Names are up to 32 lower-case letters, digits, `-` and `_`.

| Request | From | What it does |
|-|-|-|
| `LINE station pace count/capacity station pace …` | a supervisor | Describes the line, first station to last |
| `QUALIFY technician skill …` | a supervisor | Replaces a technician's skills |
| `CALL station skill [in=N] [out=N] [message]` | anyone | Reports a stoppage, with the counts of the station's two bins. The reply is `OK call` |
| `SAFETY [station] [message]` | anyone | Reports a danger, as described below. The reply is `OK call` |
| `COUNT station [in=N] [out=N]` | anyone | Corrects the counts, which are otherwise forecast |
| `SAY call message` | its callers, its technician or a supervisor | Speaks on a call |
| `CANCEL call` | its callers | Leaves a call, which closes when its last caller has left |
| `DONE call [message]` | its technician or a supervisor | Closes a call |
| `PASS call skill [message]` | its technician or a supervisor | Changes the skill that a call needs, and releases its technician |
| `HOLD call time [message]` | its technician or a supervisor | Sets a call aside for 1s to 168h, and releases its technician |
| `RESUME call` | anyone | Ends a hold |
| `READY`, `AWAY` | a technician | Goes on duty, or off |
| `SWITCH call` | a technician | Breaks off for the call that's suggested |
| `DECLINE call [message]` | a technician | Turns down the call that's suggested, and keeps their own |
| `FOLLOW call` | anyone | Sends a conversation from its start, and on until the call closes |
| `QUEUE` | anyone | Lists the open calls in order: `call station need time-to-harm`, then `waiting`, `with name` or `held time-left` |
| `FORECAST [time]` | anyone | Lists the line now, or that far ahead if no call opens or closes: `station name pace running\|stopped time-to-harm` and `bin count/capacity` |
| `CREW` | anyone | Lists the technicians: `name away\|free\|call=N skill,skill` |
| `QUIT` | anyone | Disconnects, after sending every entry that's due |

These lines can arrive at any time, except inside a listing:

| Notice | Meaning |
|-|-|
| `LOG call time name event` | The event is `called station need`, `said message`, `joined`, `left why`, `passed skill`, `held time`, `resumed`, `hold_expired`, `declined`, `canceled` or `closed`. You hear the calls that you placed, have or follow, and supervisors hear every safety call and every call that has been held |
| `DUTY on`, `DUTY off` | You're on duty, or no longer are |
| `CONNECTED call station need time-to-harm` | The call is yours, and its whole conversation follows. **Answer with `SAY` within two minutes,** or you go off duty and it passes on |
| `RELEASED call` | It's no longer yours, and any suggestion has lapsed |
| `SUGGEST call station need time-to-harm` | A worse call is waiting. `SWITCH` to it, `DECLINE` it, or carry on |
| `WITHDRAWN call` | That suggestion no longer stands |
| `BYE why` | The relay is closing the connection |

When a client sends `QUIT` or closes its sending side, the relay first sends every entry that the
connection was due by then, ahead of `QUIT`'s `OK`. So a script can save a conversation by sending
`HELLO`, `FOLLOW 1` and `QUIT` together. A client that doesn't read holds up nobody else.

## Who gets help

Safety calls come first, in the order that they arrived. The other calls are *breakdowns*, and go by
their time to harm, with ties going to the earliest. A `CALL` for a skill that no technician has is
refused. A station counts as stopped while it has any open call, even a safety call or a held one.

A technician on a breakdown is asked to break off when a worse call is waiting, which means a safety
call or one with less time to harm. The relay checks for that after each command, and in a *round*
that it makes by itself once a second.

## Reporting a danger

People type badly in an emergency. So a request is a `SAFETY` if, starting at its first letter from
a to z, it spells `safety` in any capitals. What's before that is ignored, and any of `,.:;!?`
straight after it is skipped, so `SAFETY:saw` and `*safetysaw` both work. **A misspelled `SAFETY`,
such as `SAFTEY`, is refused,** and nobody is sent.

In the rest, a tab or a no-break space separates words as a space does. Capitals, and any of
`,.:;!?` at the end, are ignored in the word after `SAFETY`. A message over 1000 bytes is cut to the
whole characters that fit. Other requests get none of this.

If the word after `SAFETY` is then a station's name, the call is for that station. **The relay
guesses no further.** If that word is misspelled, is anything else or is missing, or if there's no
line yet, the call's place is `?`, and all the text after `SAFETY` is its message. So
`SAFETY man down by the saw` is a `?` call, and doesn't stop the saw.

**A first word that's a station's name is always read as the place.** So
`SAFETY press the stop button` is a call for the press, which then counts as stopped, and its
message is `the stop button`. `SAFETY drill bit hit my eye` joins any safety call that the drill
already has.

A `?` call is a safety call like any other, and takes its turn among them by arrival. It stops no
station, and its time to harm is shown as `none`, as in `CONNECTED 2 ? safety none`. Your repeats
join your own `?` call, but different people's are separate, since they may be different dangers.

A technician who sends `SAFETY` may be hurt, so they go off duty, as by `AWAY`, and somebody else is
sent. They hear the call and speak on it as its caller, until `READY` brings them back. A
technician who has a different safety call keeps it, and goes off duty when they're released from it
for any reason, even if the call that they placed has closed. If they've sent `READY` since their
last `SAFETY`, they stay on duty. **After `READY` they can be sent to their own call.**

## Declining to break off

`DECLINE 2 two minutes from done` turns down a suggestion, and tells the people on that call. The
technician keeps their own call, and still has to answer it if they haven't. They don't join or hear
the declined call, which keeps its place in the queue and is still suggested to others. It isn't
suggested to them again until they've been released from their own call, or a `SAFETY` joins it.

**Every accepted `SAFETY` that joins a call ends all declines of that call,** whoever sends it, with
a message or without. It can then be declined afresh. Declines of other calls stand, and `SAY` and
`CALL` end none.

They can still be asked to break off for other calls, but **declining lets no breakdown jump the
queue.** While a declined call is waiting and they're qualified for it, no breakdown that's behind
it is suggested to them. A safety call can be declined too, and any other safety call is then
suggested.

A full conversation takes a `DECLINE`, but no message with it.

## Passing and holding a call

When a fault turns out to be another trade's, `PASS 1 electrical the motor is dead` puts the call
back in the queue under that skill, with its number, callers and conversation. Its technician is
free from then, and may get it again if they have the skill. A `CALL` for the old skill opens a new
call. A pass is refused if the station already has a call for the new skill, or nobody has that
skill.

When a call has to wait for a part, `HOLD 1 20m seal on order` sets it aside and frees its
technician. It stays open and its station stays stopped, but it's given and suggested to nobody.
People can still speak on it, join it, cancel it, close it and pass it, and another `HOLD` starts
its time again. The hold ends with a `RESUME`, or by itself within two seconds after its time, which
runs on while the relay is down. The call then waits like any other, with its old number. If the
hold released a technician, they come first the next time it's given out, but it never waits for
them.

A safety call can't be passed or held. A full conversation takes these commands, but no message with
them.

## How a stoppage is timed

Parts flow evenly, and each station works at its own pace unless it's stopped, starved or blocked.
A stoppage before the slowest machine can last until that machine has used every part between them.
One after it can last until that machine has filled every free place between them. A stoppage of the
slowest machine itself has no time at all. NOTES.md has the finer rules.

## What's proved

`stet prove` shows that these rules hold for every input. Their exact wording is in the code's
claims, most of it in src/guarantees.stet and src/promises.stet.

**Forecasts**

- No forecast has a bin below empty or above its capacity. Each bin gains just what the station
  before it can make, and loses what the next can take.
- A forecast stops just the stations that have open calls, and no stoppage is backdated. A `?` call
  changes no forecast.
- The time to harm is exact, by the forecast. The slowest machines work until the first stopped
  station's time runs out, and no longer. Until then, each such time counts down with the clock.
- A count is accepted exactly when the station has that bin and the bin can hold that many. It
  changes no other bin.

**Who gets help**

- The queue has every open call once, with its own time to harm. Safety calls come first, and the
  others go by time to harm. Ties, and safety calls, go by arrival.
- No call waits while a qualified technician is free. A call has at most one technician, who is
  qualified for it. A held call doesn't count as waiting.
- Nobody is given a call while one that's ahead of it, and that they're qualified for, is left
  waiting, except a safety call past an earlier one that they declined.
- After each command and each round, a technician on a breakdown is being asked to break off for
  the first worse call that they could take, and for no other. The exceptions are under "Declining
  to break off".
- No call is opened or passed for a skill that none of the technicians has.
- Until a `DONE` or a `CANCEL` names a call, it stays open, and only a `PASS` changes what it needs.
- After each round, no deadline to answer is overdue or more than two minutes away, and the forecast
  isn't waiting for a time in the future. Setting the clock back by under a minute can delay both.

**Danger**

- A `SAFETY` is accepted however many calls are open, and whether or not there's a line. It's for
  the station that it names, or else for `?`. Only someone who has already placed that call can be
  refused, for adding a message to a full conversation.
- While a safety call waits, nobody is sent to a breakdown or asked to break off for one. Everyone
  who has a breakdown is asked to go to a safety call, unless they've declined all that wait.
- Just after a `SAFETY`, either its call has a technician, or everyone on duty has a safety call or
  is being asked to go to one, whatever they'd declined.
- Until they send `READY`, whoever has reported a danger gets no new call, and is off duty unless
  they still have a different safety call. Apart from that, neither `SAFETY` nor `CALL` changes
  anyone's duty.

**Declining, passing and holding**

- A call counts as declined from a technician's `DECLINE` until they're released or a `SAFETY` joins
  it, and isn't suggested to them meanwhile. Declining moves no technician, and no call in the
  queue.
- Nobody has a held call or is asked to break off for one. No safety call is held or passed.
- `PASS`, `HOLD` and `RESUME` keep a call's number, station, callers and conversation, and change no
  forecast. A call that's passed needs its new skill, and waits its turn.
- A hold is timed from its last `HOLD`, and no command ends it but `RESUME` or closing the call.
  Each round ends just the holds whose time is up, and leaves none with more time than it was given.

**Conversations**

- An open call's conversation has no gaps, and nothing in it is changed or removed.
- Only a call's callers, its technician and supervisors can `SAY` anything on it. Until it's full,
  what they say is accepted, and goes at the end.
- A technician who is given a call is told so, and is sent its conversation from the beginning, with
  no entry skipped.

The proofs say nothing of a request that panics or can't be saved, so even a `SAFETY` can be refused
when memory or disk is full. They assume that the storage library works as it says, and that nothing
else has edited the data folder.

Three rules are also checked on every change, and nothing is saved if one is broken. An open call's
conversation is only added to, a call has at most one technician, and they're qualified for it.

## What's only tested

`stet test --scripts` runs the tests. They're all that checks the following.

- **Requests.** The proofs begin after a request is read, and end before a line is written. So
  parsing, including finding the place in a `SAFETY`, is only tested. So are sign-in, the text of
  replies and notices, and the permissions and limits that aren't named above.
- **Carrying them out.** Tests check that each request is carried out with the station, counts, time
  and message that it came with. For a count, a `SAY`, and saving the bins when a call opens or
  closes, the proofs cover just the step that does the job. Tests check that a request reaches that
  step, and that the bins aren't reset at other times.
- **Calls.** Tests check that `DONE` and `CANCEL` take effect, who may send them, and that a
  `CANCEL` leaves a call unchanged for its other callers. They check that neither changes what a
  call needs, and that a person's repeats reach only their own `?` call.
- **Technicians.** Tests check which of several free technicians gets a call, that a suggested
  `SWITCH` is accepted, and that `AWAY` and `QUALIFY` take effect. They check that a technician who
  has gone or doesn't answer goes off duty, and that `READY` keeps one who has reported a danger on
  duty. They check that only the people now in `TECHNICIANS` count.
- **Declining, passing and holding.** Tests check which of these requests are accepted and what they
  log, and that a decline isn't an answer. They check that a round comes every second, and reads the
  clock rightly.
- **Notices.** Tests check that technicians are told of suggestions, and what callers, followers and
  supervisors hear. They check that entries come in order and once, that a call which is lost and
  given back counts as new, and that a closing connection gets all that it was due.
- **Failures.** Tests check that confirmed messages, holds and a decline's entry survive crashes,
  power failures and a full disk. They check that people who act at once don't get in each other's
  way, and that a danger can be reported and answered when memory is full.

Random shifts also compare the replies, the bins, the holds and the queue with a slow model, which
finds each time to harm by stopping the station and watching. After every step they check the rules
in NOTES.md against the lines that each person was sent, with some connections stalled.
