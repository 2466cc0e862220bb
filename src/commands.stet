// The commands that write. Each one edits a draft of the State, which is discarded if the command
// is refused, so a command doesn't have to undo its earlier edits.
part promises

import ./names { Name }
import ./protocol { Command, Report }
import ./refusal { Refusal }
import ./staff { Person, Role }
import ./state { Hold, Message, order_survives_settling, State }
import ./triage { CallId }

// Only this run's technicians can be named in a QUALIFY, whoever sends it.
pub fn check_technician(technicians: Set<Name>, command: Command) {
  if command is :qualify(name, _) and not technicians.has(name) { fail Refusal.no_technician }
}

// What a person may do to a particular call is up to the State.
fn may_send(role: Role, command: Command) -> Bool {
  match command {
    :qualify(_, _) | :describe(_) => role is :supervisor
    :ready | :away | :switch(_) | :decline(_, _) => role is :technician
    :done(_, _) | :pass(_, _, _) | :hold(_, _, _) => role is not :operator
    :count(_, _) | :call(_, _, _, _) | :safety(_) | :say(_, _) | :cancel(_) | :resume(_) => true
  }
}

// Whether it may use the store's reserve when memory or disk is short. That's kept for reporting a
// danger and getting a technician to it, so mere talk mustn't use it up.
pub fn is_essential(state: State, person: Person, command: Command) -> Bool {
  match command {
    :safety(report) => not state.has_called(person.name, locate(state, report).0, :safety)
    :say(id, _) => state.owes_answer(person.name, id)
    :ready | :away | :switch(_) | :cancel(_) | :done(_, _) => true
    :qualify(_, _) | :describe(_) | :count(_, _) | :call(_, _, _, _) => false
    :pass(_, _, _) | :hold(_, _, _) | :resume(_) | :decline(_, _) => false
  }
}

// Returns the station that a danger is at, if it's known, and what was said about it.
fn locate(state: State, report: Report) -> (Name?, Message?) {
  claim if report.first_word is some(name) and state.has_station(name) {
    result == (report.first_word, report.after_first_word)
  } else {
    result.0 is none and result.1 == report.whole
  }

  if report.first_word is some(name) and state.is_on_the_line(name) {
    (name, report.after_first_word)
  } else {
    (none, report.whole)
  }
}

// Carries out a command, and then gives out the calls that are waiting. Returns the call that the
// sender has placed, if they placed one.
pub fn run(
  edit state: State,
  technicians: Set<Name>,
  person: Person,
  command: Command,
  now: Moment,
) -> CallId? {
  spec was_valid = (old state).is_valid()
  claim if succeeds { state.keeps_guarantees(old state, now) }
  claim if succeeds and was_valid { state.follows_the_queue(old state, now) }

  // promises.stet says what each of these means.
  spec change = Change { before: old state, technicians, sender: person.name, command, now }
  claim if fails { change.may_be_refused() }
  claim if succeeds { change.passes_only_to_a_known_skill(state) }
  claim if succeeds { change.times_holds(state) }
  claim if succeeds { change.places_the_report(state, result) }
  claim if succeeds { change.stops_nothing_for_an_unknown_place(state) }
  claim if succeeds { change.changes_only_a_reporters_duty(state) }
  claim if succeeds and was_valid { change.loses_no_call(state) }
  claim if succeeds and was_valid { change.opens_only_for_a_known_skill(state, result) }
  claim if succeeds and was_valid { change.keeps_what_it_passes_or_holds(state) }
  claim if succeeds and was_valid { change.queues_what_it_passes(state) }
  claim if succeeds and was_valid { change.tracks_declines(state, result) }
  claim if succeeds and was_valid { change.moves_nothing_for_a_decline(state) }
  claim if succeeds and was_valid { change.raises_the_alarm(state, result) }
  claim if succeeds and was_valid { change.stands_the_reporter_down(state, result) }
  claim if succeeds and was_valid { change.keeps_reporters_stood_down(state) }

  check_technician(technicians, command)
  if not may_send(person.role, command) { fail Refusal.not_allowed }

  var placed: CallId? = none
  match command {
    :qualify(technician, skills) => state.qualify(technician, skills, now)
    :describe(line) => state.set_line(line, now)
    :count(station, counts) => state.recount(station, counts, now)
    :call(station, skill, counts, message) => {
      state.recount(station, counts, now)
      placed = state.report_stoppage(technicians, person, station, skill, message, now)
    }
    :safety(report) => {
      (station, message) = locate(state, report)
      placed = state.report_danger(person, station, message, now)
    }
    :say(id, message) => state.say(person, id, message, now)
    :ready => state.start_duty(person.name, now)
    :away => state.end_duty(person.name, :away, now)
    :switch(id) => state.switch(person.name, id, now)
    :decline(id, message) => state.decline(person.name, id, message, now)
    :cancel(id) => state.cancel(person.name, id, now)
    :done(id, note) => state.finish(person, id, note, now)
    :pass(id, skill, message) => state.pass(technicians, person, id, skill, message, now)
    :hold(id, length, message) => state.hold(person, id, length, message, now)
    :resume(id) => state.resume(person.name, id, now)
  }

  spec unsettled = state
  spec passed: CallId? = if command is :pass(id, _, _) { some(id) } else { none }
  prove if was_valid {
    state.is_consistent()
      and state.keeps_conversations(old state)
      and state.backdates_nothing(old state, now)
      and state.gives_no_call_back(old state, passed)
  }

  prove if was_valid {
    if state.queue(now) returns queue { state.took_calls_in_order(old state, queue) }
  }

  state.settle(now)

  // The order now holds of the whole change, and not just of each half.
  prove if was_valid {
    if state.queue(now) returns queue { state.took_calls_in_order(old state, queue) }
  } by {
    order_survives_settling(old state, unsettled, state, state.queue(now))
  }

  placed
}
