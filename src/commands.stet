// The commands that write. Each one edits a draft of the State, which is discarded if the command
// is refused, so a command doesn't have to undo its earlier edits.
import ./protocol { Command }
import ./refusal { Refusal }
import ./staff { Person, Role }
import ./state { Qualifications, State }

table may_send(role: Role, command: Command) -> Bool {
  :supervisor | :qualify(_, _) => true
  _           | _              => false
}

// Returns the reply.
pub fn run(edit state: State, person: Person, command: Command) -> Text {
  if not may_send(person.role, command) { fail Refusal.not_allowed }
  match command {
    :qualify(technician, skills) => state.qualifications.put(technician, Qualifications { skills })
  }

  "OK"
}
