# Which Station Gets Help

A factory help line. A supervisor describes the production line, operators call when a station
stops, and the relay connects qualified technicians in order of how soon each stoppage will starve
or block the line's slowest machine. Safety calls come first. The relay carries each conversation,
and suggests breaking off when something worse arrives.

It speaks lines of text over TCP, so `nc` will do as a client.

## Running it

    stet build
    export SUPERVISORS=sue:sue-0123456789abcdef
    export TECHNICIANS=tess:tess-0123456789abcdef,tom:tom-0123456789abcdef
    export OPERATORS=olga:olga-0123456789abcdef
    tmp/main --listen 127.0.0.1:7400 --data data

Each variable lists `name:token` pairs. For real use, make each token with `openssl rand -hex 16`.
Nothing is encrypted, so keep the relay on a network that you trust. The line, the skills, the calls
and their conversations are saved in the data folder.

## A first call

Run `nc 127.0.0.1 7400` in three terminals, and type the lines marked `>`. The supervisor gives each
station's time per part, and between them each bin's count and capacity:

    > HELLO sue sue-0123456789abcdef
    OK supervisor
    > LINE saw 20s 6/10 drill 30s 4/20 press 1m 5/8 paint 30s
    OK
    > QUALIFY tom mechanical
    OK

A technician goes on duty:

    > HELLO tom tom-0123456789abcdef
    OK technician
    > READY
    OK
    DUTY on

The operator calls about the drill, which has 9 parts ready for the press. That's nine minutes. Then
paint stops with 7 of 8 places taken in its input bin, which will block the press in one:

    > HELLO olga olga-0123456789abcdef
    OK operator
    > CALL drill mechanical out=9 the bit snapped
    OK 1
    …
    > CALL paint mechanical in=7 the nozzle is clogged
    OK 2
    …

The technician sees this, and breaks off. Call 1 goes back in the queue with its conversation:

    CONNECTED 1 drill mechanical 540s
    LOG 1 2027-01-07T09:00:00.000Z olga called drill mechanical
    LOG 1 2027-01-07T09:00:00.000Z olga said the bit snapped
    LOG 1 2027-01-07T09:00:00.000Z tom joined
    SUGGEST 2 paint mechanical 60s
    > SWITCH 2
    OK
    LOG 1 2027-01-07T09:00:20.000Z tom left switched
    RELEASED 1
    CONNECTED 2 paint mechanical 55s
    …

## The protocol

The first line is `HELLO name token`. Each later request gets `OK`, or `ERR word explanation`. A
listing is `OK n` and then n lines. A refused request changes nothing, except that after
`ERR unsure` it may have been saved. Names are up to 32 lower-case letters, digits, `-` and `_`.

| Request | From | What it does |
|-|-|-|
| `LINE station pace count/capacity station pace …` | a supervisor | Describes the line, first station to last |
| `QUALIFY technician skill …` | a supervisor | Replaces a technician's skills |
| `CALL station skill [in=N] [out=N] [message]` | anyone | Reports a stoppage, with the counts of the station's two bins. The reply is `OK call` |
| `SAFETY station [message]` | anyone | Reports a danger. The reply is `OK call` |
| `COUNT station [in=N] [out=N]` | anyone | Corrects the counts, which are otherwise forecast |
| `SAY call message` | its callers, its technician or a supervisor | Speaks on a call |
| `CANCEL call` | its callers | Leaves a call, which closes when its last caller has left |
| `DONE call [message]` | its technician or a supervisor | Closes a call |
| `READY`, `AWAY` | a technician | Goes on duty, or off |
| `SWITCH call` | a technician | Breaks off for the call that's suggested |
| `FOLLOW call` | anyone | Sends a conversation from its start, and on until the call closes |
| `QUEUE` | anyone | Lists the open calls in order: `call station need time-to-harm`, then `waiting` or `with name` |
| `FORECAST [time]` | anyone | Lists the line now, or that far ahead if no call opens or closes: `station name pace running\|stopped time-to-harm` and `bin count/capacity` |
| `CREW` | anyone | Lists the technicians: `name away\|free\|call=N skill,skill` |
| `QUIT` | anyone | Disconnects |

These lines can arrive at any time, except inside a listing:

| Notice | Meaning |
|-|-|
| `LOG call time name event` | The event is `called station need`, `said message`, `joined`, `left why`, `canceled` or `closed`. You hear the calls that you placed, have or follow, and supervisors hear every safety call |
| `DUTY on`, `DUTY off` | You're on duty, or no longer are |
| `CONNECTED call station need time-to-harm` | The call is yours, and its whole conversation follows. **Answer with `SAY` within two minutes,** or you go off duty and it passes on |
| `RELEASED call` | It's no longer yours, and any suggestion has lapsed |
| `SUGGEST call station need time-to-harm` | A worse call is waiting. `SWITCH` to it, or carry on |
| `WITHDRAWN call` | That suggestion no longer stands |
| `BYE why` | The relay is closing the connection |

## How a stoppage is timed

Parts flow evenly, and each station works at its own pace unless it's stopped, starved or blocked.
A stoppage before the slowest machine can last until that machine has used every part between them.
One after it can last until that machine has filled every free place between them. A stoppage of the
slowest machine itself has no time at all. NOTES.md has the finer rules.

## What's proved

- A forecast never has a bin below empty or above its capacity, however far ahead it looks.
- The time to harm is exact. In a forecast, the slowest machines work without a pause for just as
  long as no stopped station has run out of time. Keeping track of the time, of the counts that are
  reported and of which stations are stopped is only tested.
- Calls are sorted with safety first, then by time to harm, and then by arrival.
- Given who is waiting and who is free, the relay picks a qualified technician, and the first call in
  that order that any of them can take. It picks none only if none of them can take any.
- Given who is waiting, a technician is offered the first call that they're qualified for, exactly
  when it's worse than their own. One who is on a safety call is offered nothing.

Gathering the calls and technicians for those last three, and acting on the answers, is only tested,
partly by checking the rules after each step of random shifts.

Three rules are checked on every change, and nothing is saved if one is broken. An open call's
conversation is only added to, a call has at most one technician, and they're qualified for it.

The rest is only tested. That includes parsing, sign-in and permissions, that the next technician is
sent the whole conversation, and that confirmed messages survive crashes, power failures and a full
disk.
