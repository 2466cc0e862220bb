// What people are promised, in terms of the saved rows alone. Nothing here runs. The claims on
// commands and rounds use it, and steps.stet has what only their proofs need.
part of state

// ## Terms

pub spec fn State.call_of(self, technician: Name) -> CallId? {
  if @duties.row(technician) is some(:busy(job)) { job.call } else { none }
}

spec fn State.suggestion_for(self, technician: Name) -> CallId? {
  if @duties.row(technician) is some(:busy(job)) { job.suggestion } else { none }
}

pub spec fn State.has_declined(self, technician: Name, id: CallId) -> Bool {
  @duties.row(technician) is some(:busy(job)) and job.declined.has(id)
}

spec fn State.may_be_hurt(self, technician: Name) -> Bool {
  @duties.row(technician) is some(:busy(job)) and job.may_be_hurt
}

spec fn State.deadline_for(self, technician: Name) -> Moment? {
  if @duties.row(technician) is some(:busy(job)) { job.answer_by } else { none }
}

pub spec fn State.is_on_duty(self, technician: Name) -> Bool { @duties.row(technician) is not none }

spec fn State.is_free(self, technician: Name) -> Bool { @duties.row(technician) is some(:free(_)) }

spec fn State.is_held(self, id: CallId) -> Bool { @holds.row(id) is not none }

spec fn State.is_waiting(self, id: CallId) -> Bool {
  @calls.row(id) is not none
    and not @is_held(id)
    and every name: Name { @call_of(name) != some(id) }
}

spec fn State.is_safety_call(self, id: CallId?) -> Bool {
  id is some(known) and @calls.row(known) is some(call) and call.need is :safety
}

// Whether the call is open, and is a safety call or needs a skill that the technician has.
spec fn State.is_fit_for(self, technician: Name, id: CallId) -> Bool {
  call = @calls.row(id) else return false
  match call.need {
    :safety => true
    :skill(skill) => @qualifications.row(technician) is some(row) and row.skills.has(skill)
  }
}

spec fn State.could_take(self, technician: Name, id: CallId) -> Bool {
  @is_waiting(id) and @is_fit_for(technician, id)
}

pub spec fn State.has_skill_among(self, technicians: Set<Name>, skill: Name) -> Bool {
  any name: Name {
    technicians.has(name) and @qualifications.row(name) is some(row) and row.skills.has(skill)
  }
}

pub spec fn State.has_station(self, name: Name) -> Bool {
  @floor is some(floor) and floor.line.has_station(name)
}

pub spec fn State.has_no_station(self, id: CallId) -> Bool {
  @calls.row(id) is some(call) and call.station is none
}

// Whether the call is open, for this station and need, and they're one of its callers.
pub spec fn State.is_calling(self, name: Name, id: CallId, station: Name?, need: Need) -> Bool {
  @calls.row(id) is some(call)
    and call.station == station
    and call.need == need
    and call.callers.has(name)
}

// ## Every state

pub spec fn State.is_valid(self) -> Bool { @is_consistent() and @nobody_waits_needlessly() }

pub proof fn new_state_is_valid() { claim State.new().is_valid() }

spec fn State.nobody_waits_needlessly(self) -> Bool {
  every name: Name {
    every id: CallId { not (@is_free(name) and @could_take(name, id)) }
  }
}

spec fn State.no_call_is_shared(self) -> Bool {
  every a: Name {
    every b: Name { a == b or @call_of(a) is none or @call_of(a) != @call_of(b) }
  }
}

spec fn State.all_are_qualified(self) -> Bool {
  every name: Name {
    if @call_of(name) is some(id) { @is_fit_for(name, id) }
  }
}

// ## Every change

// What every command and every round keeps to. `State.rules` requires it of anything that's saved.
pub spec fn State.keeps_guarantees(self, before: State, now: Moment) -> Bool {
  if before.is_valid() {
    @is_settled_since(before) and @keeps_conversations(before) and @backdates_nothing(before, now)
  }
}

// The part of that which `settle` brings about, whatever a command has left undone.
spec fn State.is_settled_since(self, before: State) -> Bool {
  @is_valid() and @puts_safety_first(before) and @leaves_held_calls_alone() and @respects_declines()
}

// ## Who gets help

// Calls are given out, and suggested, in the order that the queue has now.
pub spec fn State.follows_the_queue(self, before: State, now: Moment) -> Bool {
  if @queue(now) returns queue {
    @took_calls_in_order(before, queue) and @all_are_well_advised(queue)
  }
}

// Nobody who has got a call since `before` could have taken one that's ahead of it in the queue,
// except that they may go to a danger past one that they'd declined.
pub spec fn State.took_calls_in_order(self, before: State, queue: [Ticket]) -> Bool {
  every name: Name {
    every taken in queue {
      if @call_of(name) == some(taken.id) and before.call_of(name) != some(taken.id) {
        every other in queue {
          if @could_take(name, other.id) and comes_before(other, taken) {
            taken.need is :safety and before.has_declined(name, other.id)
          }
        }
      }
    }
  }
}

// Whoever has this call couldn't take one that's ahead of it in the queue.
pub spec fn State.is_taken_in_turn(self, id: CallId, queue: [Ticket]) -> Bool {
  every name: Name {
    every taken in queue {
      if taken.id == id and @call_of(name) == some(id) {
        every other in queue {
          not (@could_take(name, other.id) and comes_before(other, taken))
        }
      }
    }
  }
}

// If the technician could take a worse call than their own, and hasn't declined it, the first such
// call is suggested to them, unless it's a breakdown behind one that they have. Otherwise nothing
// is.
spec fn State.is_well_advised(self, name: Name, current: Ticket, queue: [Ticket]) -> Bool {
  match @suggestion_for(name) {
    none => every other in queue {
      if @could_take(name, other.id)
          and is_worse(other, current)
          and not @has_declined(name, other.id) {
        other.need is not :safety and any ahead in queue {
          @could_take(name, ahead.id)
            and @has_declined(name, ahead.id)
            and comes_before(ahead, other)
        }
      }
    }
    some(id) => any worse in queue {
      worse.id == id
        and @could_take(name, id)
        and is_worse(worse, current)
        and not @has_declined(name, id)
        and every other in queue {
          if @could_take(name, other.id) and comes_before(other, worse) {
            worse.need is :safety and @has_declined(name, other.id)
          }
        }
    }
  }
}

spec fn State.all_are_well_advised(self, queue: [Ticket]) -> Bool {
  every name: Name {
    every current in queue {
      if @call_of(name) == some(current.id) { @is_well_advised(name, current, queue) }
    }
  }
}

// ## Declining

// Nobody is being asked to break off for a call that they've declined.
spec fn State.respects_declines(self) -> Bool {
  every name: Name {
    if @suggestion_for(name) is some(id) { not @has_declined(name, id) }
  }
}

// Whether a technician has declined just the calls that they had, less one that's been reported
// again.
spec fn State.keeps_declines(self, before: State, name: Name, reported: CallId?) -> Bool {
  every id: CallId {
    @has_declined(name, id) == (before.has_declined(name, id) and reported != some(id))
  }
}

// ## Danger

// While someone in danger waits, nobody is free, or is sent or asked to go to a breakdown. Whoever
// has one is being asked to leave it for a safety call, unless they've declined that danger.
spec fn State.puts_safety_first(self, before: State) -> Bool {
  every id: CallId {
    every name: Name {
      if @is_safety_call(id) and @is_waiting(id) and @duties.row(name) is not none {
        @is_safety_call(@call_of(name))
          or (@call_of(name) == before.call_of(name)
            and (@is_safety_call(@suggestion_for(name))
              or (@suggestion_for(name) is none and @has_declined(name, id))))
      }
    }
  }
}

// If this danger is waiting, everyone on duty is at a danger or is being asked to go to one.
pub spec fn State.raises_the_alarm(self, id: CallId) -> Bool {
  every name: Name {
    if @is_waiting(id) and @is_on_duty(name) {
      @is_safety_call(@call_of(name)) or @is_safety_call(@suggestion_for(name))
    }
  }
}

// Whether they're off duty, or will be once they're released from the safety call that they have.
spec fn State.is_stood_down(self, name: Name) -> Bool {
  not @is_on_duty(name) or (@may_be_hurt(name) and @is_safety_call(@call_of(name)))
}

// If they were stood down, they still are, and have been given no new call.
pub spec fn State.keeps_stood_down(self, before: State, name: Name) -> Bool {
  if before.is_stood_down(name) {
    @is_stood_down(name) and (@call_of(name) is none or @call_of(name) == before.call_of(name))
  }
}

// Whether someone who has reported this danger is off duty, or else is stood down and still has the
// different safety call that they had.
pub spec fn State.has_stood_down(self, before: State, name: Name, reported: CallId) -> Bool {
  had = before.call_of(name)
  if before.is_safety_call(had) and had != some(reported) {
    @call_of(name) == had and @is_stood_down(name)
  } else {
    not @is_on_duty(name)
  }
}

// ## Calls and their conversations

// If the call was open, it still is, for the same station and need.
pub spec fn State.keeps_call(self, before: State, id: CallId) -> Bool {
  if before.calls.row(id) is some(call) {
    @calls.row(id) is some(kept) and kept.station == call.station and kept.need == call.need
  }
}

// Whether the call was an open breakdown, and still is, with the same station and callers.
pub spec fn State.keeps_breakdown(self, before: State, id: CallId) -> Bool {
  before.calls.row(id) is some(call)
    and @calls.row(id) is some(kept)
    and call.need is not :safety
    and kept.need is not :safety
    and kept.station == call.station
    and kept.callers == call.callers
}

// No entry has been changed, and only a closed call's have been removed.
pub spec fn State.keeps_conversations(self, before: State) -> Bool {
  every key: EntryKey {
    if before.entries.row(key) is some(entry) {
      @entries.row(key) == some(entry) or (@entries.row(key) is none and @calls.row(key.0) is none)
    }
  }
}

// Nobody has a held call or is being asked to break off for one, and nobody in danger is on hold.
spec fn State.leaves_held_calls_alone(self) -> Bool {
  every id: CallId {
    if @is_held(id) {
      not @is_safety_call(id) and every name: Name {
        @call_of(name) != some(id) and @suggestion_for(name) != some(id)
      }
    }
  }
}

// ## Time

// The forecast runs on from an earlier moment only while the same stations are stopped.
pub spec fn State.backdates_nothing(self, before: State, now: Moment) -> Bool {
  @floor?.as_of == some(now) or @has_same_forecast_as(before)
}

pub spec fn State.has_same_forecast_as(self, before: State) -> Bool {
  identical(@floor, before.floor)
    and every station: Name { @has_call_at(station) == before.has_call_at(station) }
}

// Whatever the clock has done, nobody's answer is overdue or more than two minutes off.
spec fn State.answers_are_due_soon(self, now: Moment) -> Bool {
  every name: Name { @answer_is_due_soon(name, now) }
}

spec fn State.answer_is_due_soon(self, technician: Name, now: Moment) -> Bool {
  if @deadline_for(technician) is some(deadline) { now <= deadline <= now + 2m }
}

// Whether a hold has ended if its time is up, and otherwise runs to the same time, or to an earlier
// one that leaves it all the time that it was given.
spec fn State.has_checked_hold(self, before: State, id: CallId, clock: Moment) -> Bool {
  match before.holds.row(id) {
    none => not @is_held(id)
    some(hold) => if hold.until <= clock {
      not @is_held(id)
    } else {
      @holds.row(id) is some(kept)
        and kept.by == hold.by
        and kept.length == hold.length
        and kept.until == min(hold.until, clock + hold.length)
    }
  }
}
