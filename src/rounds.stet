// Makes the changes that no command asks for. If one can't be saved, the next round tries again.
import tasks
import server/rules
import ./presence { Presence }
import ./state { database }

const interval = 1s

pub fn run() {
  while not tasks.is_canceled() {
    tasks.isolated(() => make_round()) catch e { Log.line("a round was stopped: {e}") }
    _ = presence.someone_left.wait(interval)
  }
}

fn make_round() {
  // This is settled before the change, so it can't catch someone who arrives while that waits.
  connected = Presence.names()
  gone = database.state().duties.all().keys().filter(name => not connected.has(name))
  database.change(rules.no_caller(), (state, tx) => {
    tx.allow_when_full()  // A safety call may be waiting on this.
    state.check_on_crew(gone, tx.now)
  }) catch e {
    Log.line("can't save a round: {e}")
  }
}
