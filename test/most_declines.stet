// Has one technician decline all that they can on the built relay, with 200 stations and 1000
// breakdowns: each breakdown that's worse than theirs, and then a safety call at every station,
// which is reported again and declined again.
import exec
import settings
import ./relay { check, sign_in, start_relay }

fn main() {
  port = settings.port("PORT") else panic("PORT isn't set")
  relay = start_relay(port, ["tom"])
  var sue = sign_in(port, "sue"), tom = sign_in(port, "tom")

  // The last station is the slowest, so each station's calls are worse than those before it.
  _ = sue.ask("LINE {List.filled_by(200, i => "s{i} {86_399_801 + i}ms").join(" 1000/1000 ")}")
  _ = sue.ask("QUALIFY tom k0 k1 k2 k3 k4")
  _ = sue.ask("CALL s0 k0")
  for request in ["READY", "SAY 1 coming"] { _ = tom.ask(request) }
  for i in 1..5 { _ = sue.ask("CALL s0 k{i}") }

  // Each ties with the last or is worse. A tie waits behind a declined call unless that's held.
  message = "m".repeat(1000)
  for i in 5..1000 {
    check(sue.ask("CALL s{i / 5} k{i % 5}"), "OK {i + 1}")
    _ = tom.ask("DECLINE {i + 1} {message}")
    if i % 5 < 4 { _ = sue.ask("HOLD {i + 1} 168h") }
  }

  for _ in 0..2 {
    for i in 0..200 {
      _ = sue.ask("SAFETY s{i}")
      _ = tom.ask("DECLINE {1001 + i} {message}")
    }
  }

  _ = tom.ask("DONE 1")
  _ = tom.skip_to("CONNECTED 1001 ")
  if exec.stop(relay, :term, 10s) is not :exited(0) { panic("the relay didn't stop cleanly") }
}
