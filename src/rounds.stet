// Makes the changes that no command asks for. If one can't be saved, the next round tries again.
import tasks
import server/rules
import ./names { Name }
import ./presence { Presence }
import ./state { database }

const interval = 1s

pub fn run() {
  // A restart ends every duty, even if its technician is back before a round can be saved.
  var from_last_run = on_duty()
  while not tasks.is_canceled() {
    {
      tasks.isolated(() => make_round(from_last_run))
      from_last_run.clear()
    } catch e {
      Log.line("can't make a round: {e}")
    }

    _ = presence.someone_left.wait(interval)
  }
}

fn on_duty() -> List<Name> { database.state().duties.all().keys() }

fn make_round(from_last_run: [Name]) {
  // This is settled before the change, so it can't catch someone who arrives while that waits.
  connected = Presence.names()
  gone = on_duty().filter(name => from_last_run.has(name) or not connected.has(name))
  database.change(rules.no_caller(), (state, tx) => {
    tx.allow_when_full()  // A safety call may be waiting on this.
    state.make_round(gone, clock: min(Clock.now(), tx.now), now: tx.now)
  })
}
