// The stored data, and the rules that every change to it has to follow.
part calls, floor

import server/saved_state
import server/store
import ./bins { Parts }
import ./line { Line, Side }
import ./names { Name }
import ./refusal { Refusal }
import ./triage { CallId, Need, Ticket }

pub const max_skills = 32

pub data Qualifications { skills: List<Name> }

pub type State {
  floor: Floor? = none,
  pub qualifications: store.Table<Name, Qualifications> = store.Table(),  // by technician
  pub readonly calls: store.Table<CallId, Call, store.InMemory, CallIndexes> = store.Table(),
  calls_placed: Int = 0,
}

pub State is store.Tables

pub const database = saved_state.Database<State>.new()

pub fn State.new() -> State { State {} }

pub State is saved_state.Stored {
  fn rules(_before: State, _after: State, edit _tx: saved_state.Tx) {}
}
