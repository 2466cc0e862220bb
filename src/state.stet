// The stored data, and the rules that every change to it has to follow.
part calls
part conversations
part duties
part floor
part guarantees
part holds
part queue
part settling
part skills
part steps
part suggestions
part timers

import server/saved_state
import server/store
import ./bins { Parts }
import ./dispatch { Candidate, is_worse }
import ./line { Line, Side }
import ./names { Name }
import ./refusal { Refusal }
import ./staff { Person }
import ./triage { CallId, comes_before, Need, place_word, Ticket }

pub type State {
  floor: Floor? = none,
  // These are kept for former technicians too, so other modules go through `crew`.
  qualifications: store.Table<Name, Qualifications> = store.Table(),
  pub readonly duties: store.Table<Name, Duty, store.InMemory, DutyIndexes> = store.Table(),
  pub readonly calls: store.Table<CallId, Call, store.InMemory, CallIndexes> = store.Table(),
  pub readonly holds: store.Table<CallId, Hold> = store.Table(),
  // The technician that a hold released from a call, until that call is next given out.
  first_choices: store.Table<CallId, Name> = store.Table(),
  entries: store.Table<EntryKey, Entry> = store.Table(),
  closed: store.Table<Int, CallId> = store.Table(),  // in the order that they closed
  // Each of those as it was when it closed, for the connections that were behind.
  closed_as: store.Table<CallId, Call, store.Unsaved> = store.Table(),
  calls_placed: Int = 0,
  pub readonly calls_closed: Int = 0,
}

pub State is store.Tables

pub const database = saved_state.Database<State>.new()

pub fn State.new() -> State { State {} }

pub State is saved_state.Stored {
  // This runs after every change, and nothing is saved if a rule is broken.
  fn rules(before: State, after: State, edit tx: saved_state.Tx) {
    nothing_is_lost = after.entries.all_changes(
      before.entries,
      ((id, _), old_entry, new_entry) => old_entry is none
        or (new_entry is none and not after.calls.has(id)),
    )
    tx.guard_rule("an open call's conversation is only added to", nothing_is_lost)

    all_qualified = after.duties.all().to_list().all(((name, duty)) => match duty {
      :free(_) => true
      :busy(job) => after.may_take(name, job.call)
    })

    tx.guard_rule("a technician's call is open, and they're qualified for it", all_qualified)

    // These never run. They're proved of every change, including any that's added later.
    if not tx.skips_proof {
      proved require after.keeps_guarantees(before, tx.now)
      proved require if before.is_valid() { nothing_is_lost }
      proved require if before.is_valid() { all_qualified }
    }
  }
}
