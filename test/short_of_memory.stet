// Fills the built relay's memory with talk, and checks that someone in danger still gets help.
import exec
import net
import settings
import tasks
import ./relay { Client, sign_in, start_relay }

const breakdowns = 40

fn open_breakdowns(port: net.Port) {
  var sue = sign_in(port, "sue"), omar = sign_in(port, "omar")
  _ = sue.ask("LINE {List.filled_by(breakdowns, i => "s{i} 1s").join(" 1/2 ")}")
  _ = sue.ask("QUALIFY tom mechanical")
  for i in 0..breakdowns { _ = omar.ask("CALL s{i} mechanical") }
}

// Talks on the breakdowns until not even a short message can be saved. Several connections share
// each sync, which is faster.
fn fill_memory(edit talkers: List<Client>) {
  tasks.each(edit talkers, (_, sue) => {
    var sent = 0
    for size in [1000, 1] {
      while sue.is_saved("SAY {1 + sent % breakdowns} {"m".repeat(size)}") { sent += 1 }
    }
  })
}

// Talk that's sent as a safety call mustn't use up the room that's kept for real ones.
fn pester(edit sue: Client) {
  request = "SAFETY s0 {"m".repeat(1000)}"
  _ = sue.ask(request)
  while sue.is_saved(request) {}
  while sue.is_saved("CANCEL 41") and sue.is_saved(request) {}
}

fn main() {
  port = settings.port("PORT") else panic("PORT isn't set")
  relay = start_relay(port, ["tom"], [exec.Variable { name: "STET_MEMORY", value: "64M" }])
  open_breakdowns(port)

  var talkers = List<Client>()
  for _ in 0..8 { talkers.push(sign_in(port, "sue")) }

  var olga = sign_in(port, "olga"), tom = sign_in(port, "tom")
  fill_memory(edit talkers)
  _ = olga.ask("SAFETY s0 fire")
  pester(edit talkers[0])

  // Every kind of request that it takes to get a technician to a danger, and on to the next.
  for (is_tom, request) in [
    (true, "READY"),
    (true, "SAY 41 coming"),
    (false, "SAFETY s1 smoke"),
    (true, "DONE 41 it's out"),
    (false, "CANCEL 42"),
    (true, "SAY 1 back to the breakdown"),
    (false, "SAFETY s2"),
    (false, "SAFETY s2"),  // It's safe to call twice.
    (true, "SWITCH 43"),
    (true, "AWAY"),
  ] {
    fill_memory(edit talkers)
    _ = if is_tom { tom.ask(request) } else { olga.ask(request) }
  }

  // The same goes for dangers at no known station, and for a technician who is hurt.
  fill_memory(edit talkers)
  repeat = "SAFETY {"m".repeat(1000)}"
  _ = talkers[0].ask(repeat)
  while talkers[0].is_saved(repeat) {}
  _ = olga.ask("SAFETY man down")
  _ = tom.ask("READY")
  _ = tom.ask("SAFETY s2 now I'm hurt")
  _ = tom.skip_to("DUTY off")

  if exec.stop(relay, :term, 10s) is not :exited(0) { panic("the relay didn't stop cleanly") }
}
