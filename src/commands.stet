// The commands that write. Each one edits a draft of the State, which is discarded if the command
// is refused, so a command doesn't have to undo its earlier edits.
import ./names { Name }
import ./protocol { Command, Report }
import ./refusal { Refusal }
import ./staff { Person, Role }
import ./state { Hold, Message, order_survives_settling, State }
import ./triage { CallId }

// Only this run's technicians can be named in a QUALIFY, whoever sends it.
pub fn check_technician(technicians: Set<Name>, command: Command) {
  if command is :qualify(name, _) and not technicians.has(name) { fail Refusal.no_technician }
}

// What a person may do to a particular call is up to the State.
fn may_send(role: Role, command: Command) -> Bool {
  match command {
    :qualify(_, _) | :describe(_) => role is :supervisor
    :ready | :away | :switch(_) | :decline(_, _) => role is :technician
    :done(_, _) | :pass(_, _, _) | :hold(_, _, _) => role is not :operator
    :count(_, _) | :call(_, _, _, _) | :safety(_) | :say(_, _) | :cancel(_) | :resume(_) => true
  }
}

// Whether it may use the store's reserve when memory or disk is short. That's kept for reporting a
// danger and getting a technician to it, so mere talk mustn't use it up.
pub fn is_essential(state: State, person: Person, command: Command) -> Bool {
  match command {
    :safety(report) => not state.has_called(person.name, locate(state, report).0, :safety)
    :say(id, _) => state.owes_answer(person.name, id)
    :ready | :away | :switch(_) | :cancel(_) | :done(_, _) => true
    :qualify(_, _) | :describe(_) | :count(_, _) | :call(_, _, _, _) => false
    :pass(_, _, _) | :hold(_, _, _) | :resume(_) | :decline(_, _) => false
  }
}

// Returns the station that a danger is at, if it's known, and what was said about it.
fn locate(state: State, report: Report) -> (Name?, Message?) {
  claim if report.first_word is some(name) and state.has_station(name) {
    result == (report.first_word, report.after_first_word)
  } else {
    result.0 is none and result.1 == report.whole
  }

  if report.first_word is some(name) and state.is_on_the_line(name) {
    (name, report.after_first_word)
  } else {
    (none, report.whole)
  }
}

// Returns the call that the sender has placed, if they placed one.
pub fn run(
  edit state: State,
  technicians: Set<Name>,
  person: Person,
  command: Command,
  now: Moment,
) -> CallId? {
  claim if succeeds { state.keeps_guarantees(old state, now) }
  claim if succeeds and (old state).is_valid() { state.follows_the_queue(old state, now) }

  // Nobody's call disappears, unless this is a DONE or a CANCEL of that very call. Only a PASS
  // changes what it needs.
  claim if succeeds and (old state).is_valid() {
    every id: CallId {
      state.keeps_call(old state, id)
        or (command is :cancel(named) | :done(named, _) and named == id)
        or (command is :pass(named, _, _) and named == id and state.keeps_breakdown(old state, id))
    }
  }

  // Only a breakdown is passed, held or resumed. It keeps its callers, and no forecast changes.
  claim if succeeds
      and (old state).is_valid()
      and command is :pass(id, _, _) | :hold(id, _, _) | :resume(id) {
    state.keeps_breakdown(old state, id) and state.has_same_forecast_as(old state)
  }

  // A call that's passed needs its new skill, and waits its turn even for its own technician.
  claim if succeeds and (old state).is_valid() and command is :pass(id, skill, _) {
    state.calls.row(id)?.need == some(:skill(skill))
      and if state.queue(now) returns queue { state.is_taken_in_turn(id, queue) }
  }

  // No call is opened or passed to wait for a skill that none of this run's technicians has.
  claim if succeeds and (old state).is_valid() and command is :call(_, skill, _, _) {
    result is some(id)
      and ((old state).calls.row(id) is not none or state.has_skill_among(technicians, skill))
  }

  claim if succeeds and command is :pass(_, skill, _) { state.has_skill_among(technicians, skill) }

  // A hold is timed from its HOLD, and no command ends it but a RESUME or the call's closing.
  claim if succeeds {
    every id: CallId {
      if command is :hold(named, length, _) and named == id {
        state.holds.row(id) == some(Hold { by: person.name, length, until: now + length })
      } else if command is :resume(named) and named == id {
        state.holds.row(id) is none
      } else {
        state.holds.row(id) == (old state).holds.row(id) or state.calls.row(id) is none
      }
    }
  }

  // An open call counts as declined from a DECLINE of it until that technician is released, or a
  // SAFETY joins it. Only a PASS can release them and give them the same call back.
  claim if succeeds and (old state).is_valid() {
    every name: Name {
      every id: CallId {
        if state.calls.row(id) is not none {
          had = (old state).call_of(name)
          is_released =
            state.call_of(name) != had or (command is :pass(named, _, _) and had == some(named))
          is_declining = command is :decline(named, _) and named == id and name == person.name
          has_ended = is_released or (command is :safety(_) and result == some(id))
          state.has_declined(name, id)
            == (is_declining or ((old state).has_declined(name, id) and not has_ended))
        }
      }
    }
  }

  // Declining takes no call from anyone, and changes nothing that the queue's order comes from.
  claim if succeeds and (old state).is_valid() and command is :decline(_, _) {
    identical(state.calls, (old state).calls)
      and identical(state.holds, (old state).holds)
      and state.has_same_forecast_as(old state)
      and every name: Name { state.call_of(name) == (old state).call_of(name) }
  }

  // Anyone can report a danger, wherever it is, and whether or not there's a line.
  claim if command is :safety(report) and locate(old state, report) is (station, message) {
    if fails {
      message is not none and (old state).is_reported_and_full(station, person.name)
    } else {
      result is some(id) and state.is_calling(person.name, id, station, :safety)
    }
  }

  // Nothing that was done before a report keeps anyone from being asked to come.
  claim if succeeds and (old state).is_valid() and command is :safety(_) {
    result is some(id) and state.raises_the_alarm(id)
  }

  // A danger at no known station changes no forecast, when it's reported or when its call closes.
  claim if succeeds and command is :safety(report) and locate(old state, report).0 is none {
    state.has_same_forecast_as(old state)
  }

  claim if succeeds and command is :cancel(id) | :done(id, _) and (old state).has_no_station(id) {
    state.has_same_forecast_as(old state)
  }

  // Reporting a danger never makes anyone that call's technician, or leaves them so.
  claim if succeeds and (old state).is_valid() and command is :safety(_) {
    result is some(id) and state.call_of(person.name) != some(id)
  }

  // They go off duty, unless they have a different safety call, which they keep.
  claim if succeeds and (old state).is_valid() and command is :safety(_) {
    result is some(id) and state.has_stood_down(old state, person.name, id)
  }

  // From then on they're given no new call, until they send READY.
  claim if succeeds and (old state).is_valid() {
    every name: Name {
      state.keeps_stood_down(old state, name) or (command is :ready and name == person.name)
    }
  }

  // No call puts anyone on duty, or takes off anyone but the sender of a SAFETY.
  claim if succeeds and command is :call(_, _, _, _) | :safety(_) {
    every name: Name {
      state.is_on_duty(name) == (old state).is_on_duty(name)
        or (command is :safety(_) and name == person.name)
    }
  }

  check_technician(technicians, command)
  if not may_send(person.role, command) { fail Refusal.not_allowed }

  var placed: CallId? = none
  match command {
    :qualify(technician, skills) => state.qualify(technician, skills, now)
    :describe(line) => state.set_line(line, now)
    :count(station, counts) => state.recount(station, counts, now)
    :call(station, skill, counts, message) => {
      state.recount(station, counts, now)
      placed = state.report_stoppage(technicians, person, station, skill, message, now)
    }
    :safety(report) => {
      (station, message) = locate(state, report)
      placed = state.report_danger(person, station, message, now)
    }
    :say(id, message) => state.say(person, id, message, now)
    :ready => state.start_duty(person.name, now)
    :away => state.end_duty(person.name, :away, now)
    :switch(id) => state.switch(person.name, id, now)
    :decline(id, message) => state.decline(person.name, id, message, now)
    :cancel(id) => state.cancel(person.name, id, now)
    :done(id, note) => state.finish(person, id, note, now)
    :pass(id, skill, message) => state.pass(technicians, person, id, skill, message, now)
    :hold(id, length, message) => state.hold(person, id, length, message, now)
    :resume(id) => state.resume(person.name, id, now)
  }

  spec unsettled = state
  spec passed: CallId? = if command is :pass(id, _, _) { some(id) } else { none }
  prove if (old state).is_valid() { state.gives_no_call_back(old state, passed) }

  prove if (old state).is_valid() {
    if state.queue(now) returns queue { state.took_calls_in_order(old state, queue) }
  }

  state.settle(now)
  prove if (old state).is_valid() {
    if state.queue(now) returns queue { state.took_calls_in_order(old state, queue) }
  } by {
    order_survives_settling(old state, unsettled, state, state.queue(now))
  }

  placed
}
