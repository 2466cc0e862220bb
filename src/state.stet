// The stored data, and the rules that every change to it has to follow.
part floor

import server/saved_state
import server/store
import ./bins { Parts }
import ./line { Line, Side }
import ./names { Name }
import ./refusal { Refusal }

pub const max_skills = 32

pub data Qualifications { skills: List<Name> }

pub type State {
  floor: Floor? = none,
  pub qualifications: store.Table<Name, Qualifications> = store.Table(),  // by technician
}

pub State is store.Tables

pub const database = saved_state.Database<State>.new()

pub fn State.new() -> State { State {} }

pub State is saved_state.Stored {
  fn rules(_before: State, _after: State, edit _tx: saved_state.Tx) {}
}
