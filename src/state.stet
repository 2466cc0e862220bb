// The stored data, and the rules that every change to it has to follow.
part calls, conversations, floor

import server/saved_state
import server/store
import ./bins { Parts }
import ./line { Line, Side }
import ./names { Name }
import ./refusal { Refusal }
import ./staff { Person }
import ./triage { CallId, Need, Ticket }

pub const max_skills = 32

pub data Qualifications { skills: List<Name> }

pub type State {
  floor: Floor? = none,
  pub qualifications: store.Table<Name, Qualifications> = store.Table(),  // by technician
  pub readonly calls: store.Table<CallId, Call, store.InMemory, CallIndexes> = store.Table(),
  entries: store.Table<EntryKey, Entry> = store.Table(),
  closed: store.Table<Int, CallId> = store.Table(),  // in the order that they closed
  calls_placed: Int = 0,
  calls_closed: Int = 0,
}

pub State is store.Tables

pub const database = saved_state.Database<State>.new()

pub fn State.new() -> State { State {} }

pub State is saved_state.Stored {
  // This runs after every change, and nothing is saved if a rule is broken.
  fn rules(before: State, after: State, edit tx: saved_state.Tx) {
    nothing_is_lost = after.entries.all_changes(
      before.entries,
      ((id, _), old_entry, new_entry) => old_entry is none
        or (new_entry is none and not after.calls.has(id)),
    )
    tx.guard_rule("an open call's conversation is only added to", nothing_is_lost)
  }
}
