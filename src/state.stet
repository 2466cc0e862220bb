// The stored data, and the rules that every change to it has to follow.
import server/saved_state
import server/store
import ./names { Name }

pub const max_skills = 32

pub data Qualifications { skills: List<Name> }

pub type State {
  pub qualifications: store.Table<Name, Qualifications> = store.Table(),  // by technician
}

pub State is store.Tables

pub const database = saved_state.Database<State>.new()

pub State is saved_state.Stored {
  fn rules(_before: State, _after: State, edit _tx: saved_state.Tx) {}
}
