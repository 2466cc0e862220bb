// Runs the built relay at its limits, on real sockets: 200 stations, 1000 open calls, a safety call
// at every station, a full conversation and 50 technicians. Then it kills the relay, and checks
// that the next one carries on, sends a closing connection every conversation, takes the longest
// safety calls, and can pass and hold every breakdown.
import exec
import net
import settings
import ./relay { check, Client, sign_in, start_relay }

const crew_size = 50

fn station(i: Int) -> Text { "{i}".pad_start(32, 's') }
fn skill(i: Int) -> Text { "{i}".pad_start(32, 'k') }

fn fill_to_the_limits(port: net.Port) {
  var sue = sign_in(port, "sue"), olga = sign_in(port, "olga")

  // The last station is the slowest, and every bin is full.
  stations = List.filled_by(200, i => "{station(i)} {86_399_801 + i}ms")
  _ = sue.ask("LINE {stations.join(" 1000000/1000000 ")}")
  for i in 0..crew_size {
    _ = sue.ask("QUALIFY tech{i} {List.filled_by(32, skill).join(" ")}")
  }

  message = "m".repeat(1000)
  for i in 0..1000 {
    _ = olga.ask("CALL {station(i % 200)} {skill(i / 200)} {message}")
  }

  for i in 0..200 { _ = olga.ask("SAFETY {station(199 - i)}") }
  for _ in 1..1999 { _ = olga.ask("SAY 1001 {message}") }
  _ = olga.ask("SAY 1001 last words")

  check(sue.ask("FORECAST 10000d"), "OK 399")
  check(sue.ask("QUEUE"), "OK 1200")
  _ = sue.skip_to("1200 {station(0)} safety")
  check(sue.skip_to(""), "200 {station(199)} {skill(0)} 0s waiting")
}

// Olga placed every call, so she's due all that has been logged.
fn save_conversations(port: net.Port) {
  var olga = sign_in(port, "olga")
  check("{olga.last_words("").size}", "{1000 * 2 + 199 + 2000}")
}

fn answer_calls(port: net.Port) {
  var crew = List<Client>()
  for i in 0..crew_size {
    var technician = sign_in(port, "tech{i}")
    _ = technician.ask("READY")
    _ = technician.skip_to("CONNECTED {1001 + i} ")
    crew.push(technician)
  }

  for _ in 0..1999 { _ = crew[0].skip_to("LOG 1001") }
  if not crew[0].skip_to("LOG 1001").ends_with("olga said last words") { panic("a line was lost") }

  // Each reports another danger, and then is hurt on their own call.
  for i in 0..crew_size {
    check(crew[i].ask("SAFETY ".pad_end(16 << 10, 'm')), "OK {1201 + i}")
    check(crew[i].ask("{"*".repeat(8000)}safety{"\u{a0}".repeat(4189)}"), "OK {1201 + i}")
    check(crew[i].ask("SAFETY {station(199 - i)} ".pad_end(16 << 10, 'm')), "OK {1001 + i}")
    _ = crew[i].skip_to("DUTY off")
  }
}

// Each hold is given what's left until one moment, so that they all end in the same round.
fn pass_and_hold_all(port: net.Port) {
  var sue = sign_in(port, "sue")
  message = "m".repeat(1000)
  started = Clock.now()
  for i in 0..1000 {
    _ = sue.ask("PASS {1 + i} {skill(5 + i / 200)} {message}")
    _ = sue.ask("HOLD {1 + i} 168h {message}")
  }

  end = Clock.now() + (Clock.now() - started) + 2s
  for i in 0..1000 { _ = sue.ask("HOLD {1 + i} {max(end - Clock.now(), 1s)}") }
  while not sue.skip_to("LOG 1000 ").ends_with("sue hold_expired") {}
}

fn main() {
  port = settings.port("PORT") else panic("PORT isn't set")
  technicians = List.filled_by(crew_size, i => "tech{i}")
  first = start_relay(port, technicians)
  fill_to_the_limits(port)
  _ = exec.stop(first, :kill, 10s)

  second = start_relay(port, technicians)
  save_conversations(port)
  answer_calls(port)
  pass_and_hold_all(port)
  if exec.stop(second, :term, 10s) is not :exited(0) { panic("the relay didn't stop cleanly") }
}
