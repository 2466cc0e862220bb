// The commands that write. Each one edits a draft of the State, which is discarded if the command
// is refused, so a command doesn't have to undo its earlier edits.
import ./protocol { Command }
import ./refusal { Refusal }
import ./staff { Person, Role }
import ./state { Qualifications, State }
import ./triage { CallId }

fn may_send(role: Role, command: Command) -> Bool {
  match command {
    :qualify(_, _) | :describe(_) | :done(_, _) => role is :supervisor
    :count(_, _) | :call(_, _, _, _) | :say(_, _) | :cancel(_) => true
  }
}

// Returns the call that the sender has placed, if they placed one.
pub fn run(edit state: State, person: Person, command: Command, now: Moment) -> CallId? {
  if not may_send(person.role, command) { fail Refusal.not_allowed }
  match command {
    :qualify(technician, skills) => state.qualifications.put(technician, Qualifications { skills })
    :describe(line) => state.set_line(line, now)
    :count(station, counts) => state.recount(station, counts, now)
    :call(station, need, counts, message) => {
      state.recount(station, counts, now)
      return state.place_call(person, station, need, message, now)
    }
    :cancel(id) => state.withdraw(person.name, id, now)
    :say(id, message) => state.say(person, id, message, now)
    :done(id, note) => state.finish(person, id, note, now)
  }

  none
}
