// These tests run the real main on a simulated network, disk and clock.
import tasks
import time
import server/scenarios {
  close, move_clock, power_loss, send_sigterm, set_disk_fault, start, wait, write_bytes,
}
import ./harness { without_time }

with scenarios

fn token_of(name: Str) -> Text { "{name}-0123456789abcdef" }

fn tokens_for(names: [Str]) -> Text { names.map(name => "{name}:{token_of(name)}").join(",") }

fn with_server(scenario: fn()) {
  supervisors = "SUPERVISORS={tokens_for(["sue"])}"
  technicians = "TECHNICIANS={tokens_for(["tess", "tom"])}"
  operators = "OPERATORS={tokens_for(["olga", "omar"])}"
  scenarios.run(
    main,
    settings: ["--listen", "127.0.0.1:8090", supervisors, technicians, operators],
    scenario,
  )
}

// Sends a line on the named connection, which stays open, and returns the lines that arrive,
// with their times left out.
fn send(connection: Str, line: Str) -> List<Text> { exchange(connection, "{line}\n") }

fn exchange(connection: Str, text: Str) -> List<Text> {
  lines_of(write_bytes(connection, text, 1s).bytes())
}

fn lines_of(bytes: [u8]) -> List<Text> { timed_lines_of(bytes).map(line => without_time(line)) }

fn timed_lines_of(bytes: [u8]) -> List<Text> { bytes.utf8_lossy().lines().map(line => copy line) }

fn receive(connection: Str) -> List<Text> { exchange(connection, "") }

fn hello(name: Str) -> Text { "HELLO {name} {token_of(name)}" }

// A person's connection has their name, unless it's given another.
fn sign_in(name: Str, on: Str? = none) -> List<Text> { send(on else name, hello(name)) }

// The test runs twice, with a power failure and with an orderly shutdown.
fn stop_either_way() {
  if each(true, false) { power_loss() } else { send_sigterm() }
}

test "a token signs in its owner, in their role" {
  with_server(() => {
    expect sign_in("sue") == ["OK supervisor"]
    expect sign_in("tess") == ["OK technician"]
    expect sign_in("olga") == ["OK operator"]
    expect send("olga", "QUALIFY tess electrical")
      == ["ERR not_allowed that command is for another role"]
  })
}

test "a bad first line closes the connection, and the lines after it aren't run" {
  with_server(() => {
    first = each("CREW", "HELLO sue wrong", "HELLO tom {token_of("tess")}", "HELLO eve x")
    reply = write_bytes("stranger", "{first}\nCREW\n", 1s)
    expect reply.bytes() == "ERR sign_in begin with HELLO, your name and your token\n"
    expect reply.is_closed()
  })
}

test "the relay won't start if a token or a name has two roles, and doesn't print the token" {
  (operators, complaint) = each(
    ("olga:{token_of("sue")}", "two roles share a token"),
    ("sue:{token_of("olga")}", `"sue" has two roles`),
    ("Olga:{token_of("olga")}", `"Olga" isn't a valid name`),
  )
  with_server(() => {
    send_sigterm()
    outcome = scenarios.run_command("OPERATORS={operators} --listen 127.0.0.1:8090")
    expect outcome.exit_code == 2
    expect outcome.stderr.contains(complaint) and not outcome.stderr.contains("0123456789abcdef")
  })
}

test "after sign-in, a mistake leaves the connection open" {
  with_server(() => {
    _ = sign_in("sue")
    expect send("sue", "DANCE") == ["ERR unknown_command there's no such command"]
    expect send("sue", "x".repeat(20_000)) == ["ERR too_long the line is too long"]
    expect send("sue", "QUALIFY olga electrical")
      == ["ERR no_technician there's no such technician"]
    expect send("sue", "\r\n  crew \r") == ["OK 0"]
    expect write_bytes("sue", "QUIT\n", 1s).is_closed()
  })
}

test "a line that's too long is skipped to its end, unless its client falls silent within it" {
  with_server(() => {
    _ = sign_in("sue")
    long = "x".repeat(each(16_385, 100_000))
    expect send("sue", "{long}\nCREW") == ["ERR too_long the line is too long", "OK 0"]
    expect not write_bytes("sue", long + "x", 50s).is_closed()
    expect write_bytes("sue", "", 20s).is_closed()
  })
}

test "skills survive a power failure, and one that can't be saved isn't shown" {
  with_server(() => {
    _ = sign_in("sue")
    expect send("sue", "QUALIFY tess electrical mechanical electrical") == ["OK"]
    set_disk_fault(:full)
    expect send("sue", "QUALIFY tom mechanical")[0].starts_with("ERR not_saved")
    set_disk_fault(:ok)

    power_loss()
    start([])
    _ = sign_in("olga")
    expect send("olga", "CREW") == ["OK 1", "tess away electrical,mechanical"]
  })
}

// Starts with the line and the skills of harness.factory, and with everyone signed in.
fn with_factory(scenario: fn()) {
  with_server(() => {
    for name in ["sue", "tess", "tom", "olga", "omar"] { _ = sign_in(name) }
    expect send("sue", "LINE saw 20s 6/10 drill 30s 4/20 press 1m 5/8 paint 30s") == ["OK"]
    expect send("sue", "QUALIFY tess electrical mechanical") == ["OK"]
    expect send("sue", "QUALIFY tom mechanical") == ["OK"]
    scenario()
  })
}

// Tom has yet to answer call 1, which Olga placed at the saw.
fn with_tom_at_work(scenario: fn()) {
  with_factory(() => {
    _ = send("tom", "READY")
    _ = send("olga", "CALL saw mechanical")
    scenario()
  })
}

// Restarts the relay with these people, and signs them in on connections with their names.
fn restart_with(technicians: [Str], operators: [Str], supervisors: [Str] = ["sue"]) {
  send_sigterm()
  start([
    "SUPERVISORS={tokens_for(supervisors)}",
    "TECHNICIANS={tokens_for(technicians)}",
    "OPERATORS={tokens_for(operators)}",
  ])
  for names in [supervisors, technicians, operators] {
    for name in names {
      _ = receive(name)  // Only a connection that has been used can be closed.
      close(name)
      expect sign_in(name)[0].starts_with("OK")
    }
  }
}

// Returns the reply alone, without a refusal's explanation.
fn reply_to(name: Str, line: Str) -> Text {
  _ = receive(name)
  reply = send(name, line)
  reply[0].words().list().first_items(2).join(" ")
}

test "a QUALIFY is refused for its technician first, and then for its sender's role" {
  with_tom_at_work(() => {
    expect reply_to("olga", "QUALIFY tom welding") == "ERR not_allowed"
    expect reply_to("olga", "QUALIFY eve welding") == "ERR no_technician"
    expect reply_to("tom", "QUALIFY omar welding") == "ERR no_technician"
    expect send("sue", "CREW")
      == ["OK 2", "tess away electrical,mechanical", "tom call=1 mechanical"]
  })
}

test "a QUALIFY of someone who isn't a technician is refused at once, whatever the disk is doing" {
  with_factory(() => {
    fault: scenarios.DiskFault = each(:full, :error, :slow(5s))
    set_disk_fault(fault)
    _ = send("olga", "CALL saw mechanical")
    expect send("sue", "QUALIFY eve welding") == ["ERR no_technician there's no such technician"]
  })
}

test "a former technician's skills don't count, until they're a technician again" {
  with_tom_at_work(() => {
    if each(true, false) {
      restart_with(["tom"], ["olga", "tess"])
    } else {
      restart_with(["tom"], ["olga"])
    }

    expect send("tom", "READY")[2].starts_with("CONNECTED 1 ")
    expect reply_to("olga", "CALL press electrical") == "ERR no_skill"
    expect reply_to("tom", "PASS 1 electrical") == "ERR no_skill"
    expect send("sue", "CREW") == ["OK 1", "tom call=1 mechanical"]
    expect reply_to("sue", "QUALIFY tess welding") == "ERR no_technician"

    restart_with(["tess", "tom"], ["olga"])
    expect send("sue", "CREW") == ["OK 2", "tess away electrical,mechanical", "tom away mechanical"]
    expect reply_to("olga", "CALL press electrical") == "OK 2"
  })
}

// Tess has the electrical skill, and both have the mechanical. Tad is always a technician.
test "whatever the roles become, a call is opened or passed just for a skill that can be sent" {
  with_factory(() => {
    for call in ["saw mechanical", "drill electrical"] { _ = send("olga", "CALL {call}") }

    var technicians: List<Str> = ["tad"], operators: List<Str> = ["olga", "omar"]
    var supervisors: List<Str> = ["sue"]
    for name in ["tess", "tom"] {
      match each("technician", "operator", "supervisor", "gone") {
        "technician" => technicians.push(name)
        "operator" => operators.push(name)
        "supervisor" => supervisors.push(name)
        else => {}
      }
    }

    restart_with(technicians, operators, supervisors)
    expect send("sue", "CREW")[1..].map(line => line.cut(' ').0) == technicians[1..]
    expect reply_to("omar", "CALL saw mechanical") == "OK 1"
    expect reply_to("omar", "CALL drill electrical") == "OK 2"

    (skill, other_call, can_be_sent) =
      each(("electrical", 1, technicians.has("tess")), ("mechanical", 2, technicians.size > 1))
    for (request, ok) in [("CALL press {skill}", "OK 3"), ("PASS {other_call} {skill}", "OK")] {
      expect reply_to("sue", request) == if can_be_sent { ok } else { "ERR no_skill" }
    }

    for name in ["tad", "tess", "tom"] {
      expect reply_to("sue", "QUALIFY {name}")
        == if technicians.has(name) { "OK" } else { "ERR no_technician" }
    }
  })
}

test "a danger can be reported before there's a line, and its call survives a restart" {
  with_server(() => {
    _ = sign_in("olga")
    expect send("olga", "SAFETY fire by the door")[0] == "OK 1"
    stop_either_way()
    start([])

    for name in ["tom", "sue", "olga"] { _ = sign_in(name, on: "{name} again") }
    expect send("tom again", "READY") == [
      "OK",
      "DUTY on",
      "CONNECTED 1 ? safety none",
      "LOG 1 olga called ? safety",
      "LOG 1 olga said fire by the door",
      "LOG 1 tom joined",
    ]

    for name in ["sue", "olga"] { _ = receive("{name} again") }
    expect send("sue again", "LINE saw 20s 6/10 drill 30s") == ["OK"]
    expect send("sue again", "QUEUE") == ["OK 1", "1 ? safety none with tom"]
    expect send("tom again", "DONE 1")[0] == "OK"
    expect receive("olga again") == ["LOG 1 tom closed"]
    expect send("olga again", "SAFETY")
      == ["OK 2", "LOG 2 olga called ? safety", "LOG 2 tom joined"]
  })
}

test "a byte that isn't UTF-8 doesn't hold up a safety call" {
  with_tom_at_work(() => {
    reply = write_bytes("omar", concat(["SAFETY paint ", [0xff], " hot\n"]), 1s)
    expect reply.bytes().utf8() is not none
    expect lines_of(reply.bytes())
      == ["OK 2", "LOG 2 omar called paint safety", "LOG 2 omar said \u{fffd} hot"]
  })
}

test "what's said on a call is pushed to those who are on it or follow it" {
  with_factory(() => {
    expect send("olga", "SAFETY saw loose guard")
      == ["OK 1", "LOG 1 olga called saw safety", "LOG 1 olga said loose guard"]
    expect receive("sue") == ["LOG 1 olga called saw safety", "LOG 1 olga said loose guard"]
    expect send("sue", "SAY 1 stand back") == ["OK", "LOG 1 sue said stand back"]
    expect receive("olga") == ["LOG 1 sue said stand back"]
    expect receive("omar") == []

    expect send("omar", "FOLLOW 2")[0].starts_with("ERR no_call")
    expect send("omar", "FOLLOW 1").size == 4
    _ = send("sue", "DONE 1")
    expect receive("omar") == ["LOG 1 sue closed"]
  })
}

test "a caller who joins a call just as it closes is told how it ended" {
  with_factory(() => {
    _ = send("olga", "CALL saw mechanical")
    (heard, _) = simulate(
      only: [],
      () => tasks.all(() => send("omar", "CALL saw mechanical"), () => send("sue", "DONE 1")),
    )

    expect heard == ["OK 2", "LOG 2 omar called saw mechanical"]
      or (heard[0] == "OK 1" and heard.last() == some("LOG 1 sue closed"))
  })
}

test "an operator and a technician talk a call through" {
  with_factory(() => {
    expect send("tom", "READY") == ["OK", "DUTY on"]
    expect send("olga", "CALL drill mechanical out=2")
      == ["OK 1", "LOG 1 olga called drill mechanical", "LOG 1 tom joined"]
    expect receive("tom")[0] == "CONNECTED 1 drill mechanical 120s"

    _ = send("tom", "SAY 1 is it plugged in?")
    expect receive("olga") == ["LOG 1 tom said is it plugged in?"]
    _ = send("olga", "SAY 1 it is now")
    expect receive("tom") == ["LOG 1 olga said it is now"]
    expect send("tom", "DONE 1") == ["OK", "LOG 1 tom closed", "RELEASED 1"]
    expect receive("olga") == ["LOG 1 tom closed"]
  })
}

test "when everyone acts at once, each call gets one technician" {
  with_factory(() => {
    requests = [
      ("tess", "READY"),
      ("tom", "READY"),
      ("olga", "CALL saw mechanical"),
      ("omar", "CALL paint mechanical"),
    ]
    _ = simulate(only: [], () => tasks.map(requests, ((name, line)) => send(name, line)))

    crew = send("sue", "CREW")
    expect crew[1..].map(line => copy line.split(' ').list()[1]).sorted() == ["call=1", "call=2"]
  })
}

test "a technician who reports a danger just as another does is never left on it" {
  with_factory(() => {
    requests = [("tess", "READY"), ("tom", "SAFETY saw I'm caught"), ("olga", "SAFETY saw he is")]
    _ = send("tom", "READY")
    _ = simulate(only: [], () => tasks.map(requests, ((name, line)) => send(name, line)))
    expect send("omar", "CREW")
      == ["OK 2", "tess call=1 electrical,mechanical", "tom away mechanical"]
  })
}

test "a technician who reports a danger just as their safety call closes ends up off duty" {
  with_factory(() => {
    _ = send("tom", "READY")
    _ = send("omar", "SAFETY press")
    requests = [("tom", "SAFETY drill I am hurt"), each(("sue", "DONE 1"), ("omar", "CANCEL 1"))]
    _ = simulate(only: [], () => tasks.map(requests, ((name, line)) => send(name, line)))
    expect send("olga", "CREW")[2] == "tom away mechanical"
  })
}

test "a danger gets in just as its station is taken off the line" {
  with_factory(() => {
    (described, reported) = simulate(
      only: [],
      () => tasks.all(() => send("sue", "LINE press 1m"), () => send("olga", "SAFETY saw fire")),
    )

    if described[0] == "OK" {
      expect reported == ["OK 1", "LOG 1 olga called ? safety", "LOG 1 olga said saw fire"]
    } else {
      expect described.any(line => line.starts_with("ERR station_in_use"))
      expect reported == ["OK 1", "LOG 1 olga called saw safety", "LOG 1 olga said fire"]
    }
  })
}

// ## Interruptions

// Tom has call 1, and has spoken on it.
fn with_call_in_hand(scenario: fn()) {
  with_factory(() => {
    _ = send("tom", "READY")
    _ = send("olga", "CALL press mechanical jammed")
    _ = send("tom", "SAY 1 it's the belt")
    _ = receive("olga")
    scenario()
  })
}

const handed_to_tess: List<Text> = [
  "CONNECTED 1 press mechanical 0s",
  "LOG 1 olga called press mechanical",
  "LOG 1 olga said jammed",
  "LOG 1 tom joined",
  "LOG 1 tom said it's the belt",
  "LOG 1 tom left disconnected",
  "LOG 1 tess joined",
]

test "when a technician's last connection drops, the next one gets the conversation" {
  with_call_in_hand(() => {
    _ = send("tess", "READY")
    expect sign_in("tom", on: "tablet").has("CONNECTED 1 press mechanical 0s")
    close("tom")
    expect receive("tess") == []

    close("tablet")
    expect receive("tess") == handed_to_tess
    expect receive("olga") == ["LOG 1 tom left disconnected", "LOG 1 tess joined"]
  })
}

test "the next technician gets all of a conversation that takes several batches" {
  with_call_in_hand(() => {
    _ = exchange("olga", List.filled_by(250, i => "SAY 1 {i}\n").join(""))
    close("tom")
    wait(2s)
    expect send("tess", "READY")
      == ["OK", "DUTY on"]
        + handed_to_tess[..5]
        + List.filled_by(250, i => "LOG 1 olga said {i}")
        + handed_to_tess[5..]
  })
}

test "a supervisor whose connection has backed up still hears a safety call that's over" {
  with_factory(() => {
    _ = send("olga", "SAFETY saw")
    for _ in 0..100 { _ = send("olga", "SAY 1 {"x".repeat(1000)}") }
    _ = send("omar", "SAFETY press")
    _ = send("omar", "CANCEL 2")
    expect receive("sue").has("LOG 2 omar called press safety")
  })
}

test "a backed-up connection still hears of a closed call after the store has rolled back" {
  with_call_in_hand(() => {
    _ = sign_in("olga", on: "screen")
    for _ in 0..100 { _ = send("olga", "SAY 1 {"x".repeat(1000)}") }
    _ = send("olga", "SAFETY saw")
    _ = send("sue", "DONE 2")
    set_disk_fault(each(:full, :error))
    expect send("omar", "SAFETY paint")[0].starts_with("ERR")
    set_disk_fault(:ok)
    wait(5s)
    expect receive("screen").has("LOG 2 sue closed")
  })
}

test "a technician who loses a call and gets it back while backed up is asked to answer again" {
  with_call_in_hand(() => {
    for _ in 0..100 { _ = send("olga", "SAY 1 {"x".repeat(1000)}") }
    _ = send("sue", "QUALIFY tom electrical")
    _ = send("sue", "QUALIFY tom electrical mechanical")
    expect receive("tom").filter(line => not line.starts_with("LOG")).last_items(2)
      == ["RELEASED 1", "CONNECTED 1 press mechanical 0s"]
  })
}

test "a call is handed over when its technician is connected but silent" {
  with_factory(() => {
    for name in ["tom", "tess"] { _ = send(name, "READY") }
    _ = send("olga", "SAFETY saw")
    wait(122s)
    expect receive("olga") == ["LOG 1 tom left silent", "LOG 1 tess joined"]
    expect receive("tom").last_items(2) == ["RELEASED 1", "DUTY off"]
  })
}

test "setting the clock back doesn't leave a call with a silent technician" {
  with_factory(() => {
    for name in ["tom", "tess"] { _ = send(name, "READY") }
    _ = send("olga", "SAFETY saw")
    move_clock(-1h)
    wait(124s)
    expect receive("olga") == ["LOG 1 tom left silent", "LOG 1 tess joined"]
  })
}

test "setting the clock back by under a minute stretches the time to answer by no more than that" {
  with_factory(() => {
    for name in ["tom", "tess"] { _ = send(name, "READY") }
    _ = send("olga", "SAFETY saw")
    step_back = each(5s, 50s)
    move_clock(-step_back)
    wait(122s + step_back)
    expect receive("olga") == ["LOG 1 tom left silent", "LOG 1 tess joined"]
  })
}

// The drill has a minute left when paint calls with two.
test "setting the clock back doesn't stop a call from getting more urgent" {
  with_factory(() => {
    _ = send("olga", "CALL drill mechanical out=4")
    move_clock(-1h)
    wait(3m)
    _ = send("omar", "CALL paint mechanical in=6")
    expect send("tom", "READY")[2].starts_with("CONNECTED 1 drill")
  })
}

test "a call is handed over once the disk works again" {
  with_call_in_hand(() => {
    _ = send("tess", "READY")
    set_disk_fault(:full)
    close("tom")
    wait(3s)
    set_disk_fault(:ok)
    wait(3s)
    expect receive("tess") == handed_to_tess
  })
}

test "a restart interrupts every call, and loses none" {
  with_call_in_hand(() => {
    stop_either_way()
    start([])
    _ = sign_in("tess", on: "later")
    expect send("later", "READY") == ["OK", "DUTY on"] + handed_to_tess
  })
}

test "a technician who is now an operator loses their call, though the disk was full at the start" {
  with_call_in_hand(() => {
    power_loss()
    set_disk_fault(:full)
    start(["TECHNICIANS={tokens_for(["tess"])}", "OPERATORS={tokens_for(["olga", "tom"])}"])
    expect sign_in("tom", on: "again")[0] == "OK operator"
    set_disk_fault(:ok)
    wait(1m)  // The store is slow to try the disk again.
    _ = sign_in("tess", on: "later")
    expect send("later", "READY") == ["OK", "DUTY on"] + handed_to_tess
  })
}

test "a restart takes everyone off duty, whatever fails and whoever signs in again" {
  with_call_in_hand(() => {
    _ = send("tess", "READY")
    stop_either_way()
    fault: scenarios.DiskFault = each(:ok, :full, :error, :slow(500ms))
    set_disk_fault(fault, optional: true)
    since = scenarios.checkpoint()
    start([])
    for name in ["tom", "tess"] {
      if each(true, false) { _ = sign_in(name, on: "{name} again") }
    }

    set_disk_fault(:ok)
    if fault is :error {
      expect since.exit_codes() == [1]  // The relay won't start if it can't sync.
      start([])
    }

    wait(1m)
    _ = sign_in("sue", on: "later")
    expect send("later", "CREW")
      == ["OK 2", "tess away electrical,mechanical", "tom away mechanical"]
  })
}

// This runs many times, each with a different fault inside `simulate`: a crash, a power loss, a
// full disk or a failed sync, at each write and sync in turn.
test "whatever fails, a confirmed message reaches the next technician, once" {
  with_call_in_hand(() => {
    reply = simulate(() => {
      confirmation = send("olga", "SAY 1 now it's smoking")
      _ = send("tom", "AWAY")
      confirmation
    })

    _ = write_bytes("tom", "QUIT\n", 1s)
    wait(5s)
    _ = sign_in("tess", on: "later")
    heard = send("later", "READY")
    expect heard[2..7] == handed_to_tess[..5]

    times_heard = heard.count(line => line == "LOG 1 olga said now it's smoking")
    expect times_heard == 1 or (times_heard == 0 and not reply.has("OK"))
  })
}

// ## Closing a connection

// Has Olga say m1, m2 and so on, each padded to this size.
fn ramble(id: Int, count: Int, size: Int = 0) {
  lines = List.filled_by(count, i => "SAY {id} {"m{i + 1}".pad_end(size, '.')}\n")
  for batch in lines.chunks(50) {
    _ = scenarios.write_bytes_until("olga", batch.join(""), 5s, reply => {
      reply.bytes().utf8_lossy().count(" olga said ") == batch.size
    })
  }
}

test "a script that sends FOLLOW and QUIT together gets the whole conversation" {
  with_tom_at_work(() => {
    ramble(1, 500)
    var entries: List<Text> = ["LOG 1 olga called saw mechanical", "LOG 1 tom joined"]
    entries += List.filled_by(500, i => "LOG 1 olga said m{i + 1}")
    if each(true, false) {
      _ = send("sue", "DONE 1")
      entries.push("LOG 1 sue closed")
    }

    reply = write_bytes("script", "{hello("omar")}\nFOLLOW 1\nQUIT\n", 1s)
    lines = lines_of(reply.bytes())
    expect lines.size == entries.size + 3
    expect lines == ["OK operator", "OK"] + entries + ["OK"]
    expect reply.is_closed()
  })
}

test "HELLO is only a first line, and QUIT takes no arguments, but neither needs capitals" {
  with_tom_at_work(() => {
    requests = "hello omar {token_of("omar")}\n{hello("omar")}\nQUIT now\nquit\n"
    reply = write_bytes("script", requests, 1s)
    expect lines_of(reply.bytes()) == [
      "OK operator",
      "ERR unknown_command there's no such command",
      "ERR bad_arguments the command has too many arguments or too few",
      "OK",
    ]
    expect reply.is_closed()
  })
}

test "even a SAFETY isn't taken as a first line" {
  with_tom_at_work(() => {
    reply = write_bytes("stranger", "SAFETY saw\n", 1s)
    expect reply.bytes().starts_with("ERR sign_in ") and reply.is_closed()
    queue = send("sue", "QUEUE")
    expect queue[0] == "OK 1" and queue[1].starts_with("1 saw mechanical ")
  })
}

test "a shutdown says goodbye, and the next run logs that the technician has gone" {
  with_tom_at_work(() => {
    for name in ["sue", "tom", "olga"] { _ = receive(name) }
    since = scenarios.checkpoint()
    send_sigterm()
    expect since.exit_codes() == [0]
    for name in ["sue", "tom", "olga"] {
      reply = write_bytes(name, "", 1s)
      expect reply.bytes() == "BYE the relay is shutting down\n" and reply.is_closed()
    }

    start([])
    wait(1s)
    _ = sign_in("omar", on: "later")
    expect send("later", "FOLLOW 1") == [
      "OK",
      "LOG 1 olga called saw mechanical",
      "LOG 1 tom joined",
      "LOG 1 tom left disconnected",
    ]
  })
}

// Each way of coming to hear a conversation: who signs in, what they send, and the calls they hear.
const ways_to_hear: List<(Text, Text, List<Int>)> = [
  ("olga", "", [1, 2]),
  ("sue", "", [1]),
  ("tom", "READY\n", [1]),
  ("tom", "READY\nDONE 1\n", [1, 2]),
  ("omar", "SAFETY saw\n", [1]),
  ("omar", "CALL press mechanical\nCANCEL 2\n", [2]),
  ("omar", "FOLLOW 1\nFOLLOW 2\n", [1, 2]),
]

test "a connection that quits is first sent all of each conversation that it was due" {
  set_time_limit(120s)
  with_factory(() => {
    for request in ["SAFETY saw", "CALL press mechanical"] { _ = send("olga", request) }
    count = each(98, 99, 100, 350)
    for id in [1, 2] { ramble(id, count) }

    (name, requests, due) = each(ways_to_hear)
    heard = exchange("script", "{hello(name)}\n{requests}QUIT\n")
    expect heard.last() == some("OK")
    for id in [1, 2] {
      said = List.filled_by(count, i => "LOG {id} olga said m{i + 1}")
      expect heard.filter(line => line.starts_with("LOG {id} olga said"))
        == if due.has(id) { said } else { [] }
    }
  })
}

test "a technician who quits without reading holds up nobody, and can still read what was due" {
  with_factory(() => {
    _ = send("olga", "CALL press mechanical")
    ramble(1, 400, size: 400)
    for name in ["tom", "tess"] { _ = send(name, "READY") }
    _ = receive("olga")

    early = write_bytes("tom", "FOLLOW 1\nQUIT\n", 0s).bytes()
    expect receive("olga") == ["LOG 1 tom left disconnected", "LOG 1 tess joined"]
    expect send("olga", "SAY 1 too late for him")[0] == "OK"

    late = write_bytes("tom", "", 1s)
    lines = lines_of(early + late.bytes())
    expect lines.size == 404 and lines.last_items(2) == ["LOG 1 tom joined", "OK"]
    expect late.is_closed()
  })
}

// ## Breaking off

// Tom has call 1, Tess has call 2, and both are being asked to break off for Omar's call 3.
fn with_both_asked(scenario: fn()) {
  with_factory(() => {
    for name in ["tess", "tom"] { _ = send(name, "READY") }
    for station in ["saw", "drill"] { _ = send("olga", "CALL {station} mechanical") }
    _ = send("omar", "CALL press mechanical")
    for name in ["tess", "tom"] { expect receive(name).has("SUGGEST 3 press mechanical 0s") }
    scenario()
  })
}

test "of two technicians who break off at once, one gets the call" {
  with_both_asked(() => {
    heard = simulate(only: [], () => tasks.map(["tess", "tom"], name => send(name, "SWITCH 3")))
    expect heard.count(lines => lines.has("CONNECTED 3 press mechanical 0s")) == 1
    expect heard.count(lines => lines.has("WITHDRAWN 3")) == 1
  })
}

test "of two technicians who decline at once, both are heard and neither is asked again" {
  with_both_asked(() => {
    heard = simulate(only: [], () => tasks.map(["tess", "tom"], name => send(name, "DECLINE 3")))
    for lines in heard { expect lines == ["OK", "WITHDRAWN 3"] }
    expect receive("omar").sorted() == ["LOG 3 tess declined", "LOG 3 tom declined"]

    wait(3s)
    for name in ["tess", "tom"] { expect receive(name) == [] }
  })
}

test "a decline that races another's switch is logged only if it came first" {
  with_both_asked(() => {
    (declined, switched) = simulate(
      only: [],
      () => tasks.all(() => send("tom", "DECLINE 3"), () => send("tess", "SWITCH 3")),
    )

    expect switched.has("CONNECTED 3 press mechanical 0s")
    if declined.has("OK") {
      expect receive("omar") == ["LOG 3 tom declined", "LOG 3 tess joined"]
    } else {
      expect declined.any(line => line.starts_with("ERR not_suggested"))
      expect receive("omar") == ["LOG 3 tess joined"]
    }

    expect send("sue", "CREW")[2] == "tom call=1 mechanical"
  })
}

test "a decline that races a new report of the danger only stands if it came second" {
  with_both_asked(() => {
    _ = send("omar", "SAFETY oil on floor")
    for name in ["tom", "sue"] { _ = receive(name) }
    (heard, _) = simulate(
      only: [],
      () => tasks.all(() => send("tom", "DECLINE 4"), () => send("omar", "SAFETY man trapped")),
    )

    if receive("sue")[0] == "LOG 4 tom declined" {
      expect heard + receive("tom") == ["OK", "WITHDRAWN 4", "SUGGEST 4 ? safety none"]
    } else {
      expect heard + receive("tom") == ["OK", "WITHDRAWN 4"]
    }
  })
}

test "a decline holds on a technician's other connections, and ends with a restart" {
  with_both_asked(() => {
    _ = send("tom", "DECLINE 3")
    expect sign_in("tom", on: "tablet").last() == some("LOG 1 tom joined")
    close("tom")
    wait(3s)
    expect receive("tablet") == []

    stop_either_way()
    start([])
    _ = sign_in("tom", on: "later")
    expect send("later", "READY")[2..] == [
      "CONNECTED 3 press mechanical 0s",
      "LOG 3 omar called press mechanical",
      "LOG 3 tom declined",
      "LOG 3 tom joined",
    ]
  })
}

test "whatever fails, a confirmed decline is logged once, with its message" {
  with_both_asked(() => {
    reply = simulate(() => send("tom", "DECLINE 3 nearly done"))
    _ = sign_in("sue", on: "later")
    logged = send("later", "FOLLOW 3")[2..]
    expect logged == ["LOG 3 tom said nearly done", "LOG 3 tom declined"]
      or (logged.is_empty() and not reply.has("OK"))
  })
}

// The saw idles the left machine after a minute, which leaves Tom's call at the feed with two
// minutes. The right machine works on, and uses up paint's four.
test "a call that becomes worse with time is suggested, though nobody has sent anything" {
  with_factory(() => {
    _ = send("sue", "LINE feed 1s 2/9 saw 1s 1/9 left 1m 10/10 right 1m 0/4 paint 1s")
    _ = send("olga", "CALL saw electrical")
    _ = send("tom", "READY")
    _ = send("olga", "CALL feed mechanical")
    _ = send("tom", "SAY 2 coming")
    _ = send("olga", "CALL paint mechanical")
    wait(100s)
    expect not receive("tom").any(line => line.starts_with("SUGGEST"))
    wait(30s)
    expect receive("tom")[0].starts_with("SUGGEST 3 paint mechanical")
  })
}

// ## Holds

test "a hold ends by itself, and its call goes back to the technician who knows the job" {
  with_factory(() => {
    _ = send("tess", "READY")
    _ = send("olga", "CALL drill mechanical")
    wait(each(0..10) * 100ms)  // The next round may be any part of a second away.
    _ = send("tess", "HOLD 1 3s")
    _ = send("tom", "READY")
    expect send("tom", "CREW") == ["OK 2", "tess free electrical,mechanical", "tom free mechanical"]
    expect send("omar", "CALL drill mechanical any news")[0] == "OK 1"
    expect receive("omar") == []

    wait(5s)
    lines = timed_lines_of(write_bytes("sue", "", 1s).bytes())
    expect lines[2..].map(line => without_time(line)) == [
      "LOG 1 tess held 3s",
      "LOG 1 tess left held",
      "LOG 1 omar called drill mechanical",
      "LOG 1 omar said any news",
      "LOG 1 tess hold_expired",
      "LOG 1 tess joined",
    ]
    expect 3s <= time_of(lines[6]) - time_of(lines[2]) <= 5s
  })
}

fn time_of(log_line: Str) -> Moment { time.parse(log_line.words().list()[2]) else panic("no time") }

test "the technician that a hold released still comes first after a restart" {
  with_factory(() => {
    _ = send("tess", "READY")
    _ = send("olga", "CALL drill mechanical")
    _ = receive("tess")
    expect send("tess", "HOLD 1 1m0.0005s")[0] == "OK"
    power_loss()
    start([])
    for name in ["tom", "tess"] {
      _ = sign_in(name, on: "{name} again")
      expect send("{name} again", "READY") == ["OK", "DUTY on"]
    }

    wait(1m)
    expect receive("tess again")[0].starts_with("CONNECTED 1 ")
  })
}

test "setting the clock back, by a little or a lot, doesn't stretch a hold" {
  with_call_in_hand(() => {
    step_back = each(5s, 50s, 1h)
    is_before_the_hold = each(true, false)
    if is_before_the_hold { move_clock(-step_back) }
    _ = write_bytes("tom", "HOLD 1 10s\n", 10ms)
    if not is_before_the_hold { move_clock(-step_back) }

    wait(9s)
    expect lines_of(write_bytes("olga", "", 10ms).bytes()).size == 2
    wait(2s)
    expect receive("olga") == ["LOG 1 tom hold_expired", "LOG 1 tom joined"]
  })
}

test "holds and passes survive a restart, and a hold's time runs on while the relay is down" {
  with_factory(() => {
    for station in ["drill", "saw"] { _ = send("olga", "CALL {station} mechanical") }
    held_at = Clock.now()
    _ = write_bytes("sue", "PASS 1 electrical\nHOLD 1 1h\nHOLD 2 2s\n", 100ms)
    stop_either_way()
    wait(3s)
    start([])

    expect sign_in("sue", on: "sue again").has("LOG 2 sue hold_expired")
    _ = sign_in("tess", on: "tess again")
    expect send("tess again", "READY")[2].starts_with("CONNECTED 2 saw mechanical")

    left = (1h - (Clock.now() - held_at) + 500ms).seconds()
    first = send("tess again", "QUEUE")[1]
    expect first.starts_with("1 drill electrical ") and first.ends_with(" held {left}s")
  })
}

test "when one call is held, passed and resumed at once, it has a technician unless it's held" {
  with_call_in_hand(() => {
    _ = send("tess", "READY")
    requests = [("tom", "HOLD 1 1h"), ("sue", "PASS 1 electrical"), ("olga", "RESUME 1")]
    heard = simulate(only: [], () => tasks.map(requests, ((name, line)) => send(name, line)))
    expect heard[1].has("OK")

    is_held = heard[0].has("OK") and not heard[2].has("OK")
    status = if is_held { "held 3600s" } else { "with tess" }
    expect send("omar", "QUEUE") == ["OK 1", "1 press electrical 0s {status}"]
  })
}

test "a pass that races a call for the same skill leaves the station with one such call" {
  with_call_in_hand(() => {
    (passed, called) = simulate(
      only: [],
      () => tasks.all(
        () => send("tom", "PASS 1 electrical"),
        () => send("omar", "CALL press electrical"),
      ),
    )

    expect called[0] == if passed[0] == "OK" { "OK 1" } else { "OK 2" }
    expect send("sue", "QUEUE").count(line => line.contains("electrical")) == 1
  })
}

test "a switch that races a hold leaves nobody on the held call" {
  with_factory(() => {
    _ = send("tom", "READY")
    for station in ["saw", "press"] { _ = send("olga", "CALL {station} mechanical") }
    _ = simulate(
      only: [],
      () => tasks.all(() => send("tom", "SWITCH 2"), () => send("sue", "HOLD 2 1h")),
    )
    expect send("omar", "QUEUE")[1] == "2 press mechanical 0s held 3600s"
    expect send("omar", "CREW")[2] == "tom call=1 mechanical"
  })
}

test "whatever fails, a confirmed hold ends once, and its call gets a technician" {
  with_call_in_hand(() => {
    reply = simulate(() => {
      confirmation = send("tom", "HOLD 1 1s")
      wait(2s)
      confirmation
    })

    _ = write_bytes("tom", "QUIT\n", 1s)
    wait(1m)  // The store is slow to try the disk again.
    _ = sign_in("tess", on: "later")
    heard = send("later", "READY")
    expect heard[2..7] == handed_to_tess[..5]

    times_held = heard.count(line => line == "LOG 1 tom held 1s")
    expect times_held == 1 or (times_held == 0 and not reply.has("OK"))
    expect heard.count(line => line == "LOG 1 tom hold_expired") == times_held
  })
}
