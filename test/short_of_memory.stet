// Fills the built relay's memory with talk, and checks that someone in danger still gets help.
import exec
import net
import settings
import tasks
import ./relay { sign_in, start_relay }

const breakdowns = 40

fn open_breakdowns(port: net.Port) {
  var sue = sign_in(port, "sue"), omar = sign_in(port, "omar")
  _ = sue.ask("LINE {List.filled_by(breakdowns, i => "s{i} 1s").join(" 1/2 ")}")
  _ = sue.ask("QUALIFY tom mechanical")
  for i in 0..breakdowns { _ = omar.ask("CALL s{i} mechanical") }
}

// Talks on the breakdowns until not even a short message can be saved. Several connections share
// each sync, which is faster.
fn fill_memory(port: net.Port) {
  _ = tasks.map_index(8, _ => {
    var sue = sign_in(port, "sue"), sent = 0
    for size in [1000, 1] {
      while sue.is_saved("SAY {1 + sent % breakdowns} {"m".repeat(size)}") { sent += 1 }
    }
  })
}

fn main() {
  port = settings.port("PORT") else panic("PORT isn't set")
  relay = start_relay(port, ["tom"], [exec.Variable { name: "STET_MEMORY", value: "64M" }])
  open_breakdowns(port)

  var olga = sign_in(port, "olga"), tom = sign_in(port, "tom")
  _ = olga.ask("SAFETY s0")
  _ = tom.ask("READY")
  fill_memory(port)
  _ = tom.ask("SAY 41 coming")
  if exec.stop(relay, :term, 10s) is not :exited(0) { panic("the relay didn't stop cleanly") }
}
