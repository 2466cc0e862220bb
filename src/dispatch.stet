// Who is sent to which call.
import ./names { Name }
import ./triage { CallId, comes_before, harms_sooner, Need, Ticket }

pub data Candidate { name: Name, skills: List<Name>, free_since: Moment }
pub data Match { ticket: Ticket, technician: Candidate }

pub fn is_qualified(skills: [Name], need: Need) -> Bool {
  claim result == (need is :safety or any skill in skills { need == :skill(skill) })

  match need {
    :safety => true
    :skill(name) => skills.has(name)
  }
}

// Returns the next call to connect, and who takes it. `first_choice` says who knows a call's job.
pub fn next_match(
  waiting: [Ticket],
  free: [Candidate],
  first_choice: fn(CallId) -> Name?,
) -> Match? {
  // Nobody is left waiting while a qualified technician is free.
  claim if result is none {
    every ticket in waiting {
      every each in free { not is_qualified(each.skills, ticket.need) }
    }
  }

  claim if result is some(found) {
    waiting.has(found.ticket)
      and free.has(found.technician)
      and is_qualified(found.technician.skills, found.ticket.need)
  }

  // A call is only passed over if none of the free technicians can take it.
  claim if result is some(found) {
    every ticket in waiting {
      if comes_before(ticket, found.ticket) {
        every each in free { not is_qualified(each.skills, ticket.need) }
      }
    }
  }

  // Whoever knows the job gets it, if they're free and qualified.
  claim if result is some(found) {
    every each in free {
      if first_choice(found.ticket.id) == some(each.name)
          and is_qualified(each.skills, found.ticket.need) {
        found.technician.name == each.name
      }
    }
  }

  // Nobody is sent to a breakdown while someone in danger is waiting.
  claim if result is some(found) and found.ticket.need is not :safety {
    every ticket in waiting { ticket.need is not :safety }
  }

  answerable = waiting.filter(ticket => free.any(each => is_qualified(each.skills, ticket.need)))
  ticket = try answerable.min_by(each => each.rank())

  // After the first choice, those with more skills are kept back for the calls that only they can
  // take.
  qualified = free.filter(each => is_qualified(each.skills, ticket.need))
  preferred = first_choice(ticket.id)
  technician = qualified.min_by(
    each => (some(each.name) != preferred, each.skills.size, each.free_since)
  ) else panic("the call is answerable")
  Match { ticket, technician }
}

// A call that's only earlier isn't worth breaking off for.
pub spec fn is_worse(a: Ticket, b: Ticket) -> Bool {
  b.need is not :safety and (a.need is :safety or harms_sooner(a, b))
}

// Returns the call that a technician with these skills should break off their current one for.
pub fn worse_call(
  waiting: [Ticket],
  skills: [Name],
  declined: Set<CallId>,
  current: Ticket,
) -> Ticket? {
  // A worse call only goes unmentioned if it's declined, or is a breakdown behind one that is.
  claim if result is none {
    every ticket in waiting {
      if is_qualified(skills, ticket.need)
          and is_worse(ticket, current)
          and not declined.has(ticket.id) {
        ticket.need is not :safety and any ahead in waiting {
          is_qualified(skills, ahead.need)
            and declined.has(ahead.id)
            and comes_before(ahead, ticket)
        }
      }
    }
  }

  // Of the calls that they could take, it's the first, or the first danger that isn't declined.
  claim if result is some(worse) {
    waiting.has(worse)
      and is_qualified(skills, worse.need)
      and is_worse(worse, current)
      and not declined.has(worse.id)
      and every ticket in waiting {
        if is_qualified(skills, ticket.need) {
          not comes_before(ticket, worse) or (worse.need is :safety and declined.has(ticket.id))
        }
      }
  }

  // Nobody is ever drawn away from someone in danger.
  claim if current.need is :safety { result is none }

  if current.need is :safety { return none }
  theirs = waiting.filter(ticket => is_qualified(skills, ticket.need))
  first = try theirs.min_by(each => each.rank())

  // A breakdown waits its turn behind a call that they've declined, but another danger doesn't.
  if declined.has(first.id) {
    dangers = theirs.filter(ticket => ticket.need is :safety and not declined.has(ticket.id))
    return dangers.min_by(each => each.rank())
  }

  if first.need is :safety or first.time_left() < current.time_left() { first } else { none }
}
