// What people are promised about particular commands, on top of guarantees.stet. Nothing here runs.
// `run` is proved to keep all of it.
part of commands

// A command, and the state that it found. Each promise below is about the state after it.
spec data Change {
  before: State,
  technicians: Set<Name>,
  sender: Name,
  command: Command,
  now: Moment,
}

// ## Calls

// Nobody's call disappears, unless this is a DONE or a CANCEL of that very call. Only a PASS
// changes what it needs.
spec fn Change.loses_no_call(self, after: State) -> Bool {
  every id: CallId {
    after.keeps_call(@before, id)
      or (@command is :cancel(named) | :done(named, _) and named == id)
      or (@command is :pass(named, _, _) and named == id and after.keeps_breakdown(@before, id))
  }
}

// No call is opened or passed to wait for a skill that none of this run's technicians has.
spec fn Change.opens_only_for_a_known_skill(self, after: State, placed: CallId?) -> Bool {
  if @command is :call(_, skill, _, _) {
    placed is some(id)
      and (@before.calls.row(id) is not none or after.has_skill_among(@technicians, skill))
  }
}

spec fn Change.passes_only_to_a_known_skill(self, after: State) -> Bool {
  if @command is :pass(_, skill, _) { after.has_skill_among(@technicians, skill) }
}

// No call puts anyone on duty, or takes off anyone but the sender of a SAFETY.
spec fn Change.changes_only_a_reporters_duty(self, after: State) -> Bool {
  if @command is :call(_, _, _, _) | :safety(_) {
    every name: Name {
      after.is_on_duty(name) == @before.is_on_duty(name)
        or (@command is :safety(_) and name == @sender)
    }
  }
}

// ## Passing and holding

// Only a breakdown is passed, held or resumed. It keeps its callers, and no forecast changes.
spec fn Change.keeps_what_it_passes_or_holds(self, after: State) -> Bool {
  if @command is :pass(id, _, _) | :hold(id, _, _) | :resume(id) {
    after.keeps_breakdown(@before, id) and after.has_same_forecast_as(@before)
  }
}

// A call that's passed needs its new skill, and waits its turn even for its own technician.
spec fn Change.queues_what_it_passes(self, after: State) -> Bool {
  if @command is :pass(id, skill, _) {
    after.calls.row(id)?.need == some(:skill(skill))
      and if after.queue(@now) returns queue { after.is_taken_in_turn(id, queue) }
  }
}

// A hold is timed from its HOLD, and no command ends it but a RESUME or the call's closing.
spec fn Change.times_holds(self, after: State) -> Bool {
  every id: CallId {
    if @command is :hold(named, length, _) and named == id {
      after.holds.row(id) == some(Hold { by: @sender, length, until: @now + length })
    } else if @command is :resume(named) and named == id {
      after.holds.row(id) is none
    } else {
      after.holds.row(id) == @before.holds.row(id) or after.calls.row(id) is none
    }
  }
}

// ## Declining

// An open call counts as declined from a DECLINE of it until that technician is released, or a
// SAFETY joins it. Only a PASS can release them and give them the same call back.
spec fn Change.tracks_declines(self, after: State, placed: CallId?) -> Bool {
  every name: Name {
    every id: CallId {
      if after.calls.row(id) is not none {
        had = @before.call_of(name)
        is_released =
          after.call_of(name) != had or (@command is :pass(named, _, _) and had == some(named))
        is_declining = @command is :decline(named, _) and named == id and name == @sender
        has_ended = is_released or (@command is :safety(_) and placed == some(id))
        after.has_declined(name, id)
          == (is_declining or (@before.has_declined(name, id) and not has_ended))
      }
    }
  }
}

// Declining takes no call from anyone, and changes nothing that the queue's order comes from.
spec fn Change.moves_nothing_for_a_decline(self, after: State) -> Bool {
  if @command is :decline(_, _) {
    identical(after.calls, @before.calls)
      and identical(after.holds, @before.holds)
      and after.has_same_forecast_as(@before)
      and every name: Name { after.call_of(name) == @before.call_of(name) }
  }
}

// ## Reporting a danger

// A report is for the station that its first word names, if that's on the line.
spec fn place_of(state: State, report: Report) -> Name? {
  if report.first_word is some(name) and state.has_station(name) { report.first_word } else { none }
}

// Anyone can report a danger, wherever it is, and whether or not there's a line. They can only be
// refused for adding a message to a full conversation, on a call that they've already placed.
spec fn Change.may_be_refused(self) -> Bool {
  if @command is :safety(report) {
    station = place_of(@before, report)
    message = if station is none { report.whole } else { report.after_first_word }
    message is not none and @before.is_reported_and_full(station, @sender)
  }
}

spec fn Change.places_the_report(self, after: State, placed: CallId?) -> Bool {
  if @command is :safety(report) {
    placed is some(id) and after.is_calling(@sender, id, place_of(@before, report), :safety)
  }
}

// Nothing that was done before a report keeps anyone from being asked to come.
spec fn Change.raises_the_alarm(self, after: State, placed: CallId?) -> Bool {
  if @command is :safety(_) { placed is some(id) and after.raises_the_alarm(id) }
}

// A danger at no known station changes no forecast, when it's reported or when its call closes.
spec fn Change.stops_nothing_for_an_unknown_place(self, after: State) -> Bool {
  if (@command is :safety(report) and place_of(@before, report) is none)
      or (@command is :cancel(id) | :done(id, _) and @before.has_no_station(id)) {
    after.has_same_forecast_as(@before)
  }
}

// Whoever reports a danger goes off duty, unless they have a different safety call, which they
// keep. Either way, they aren't that call's technician.
spec fn Change.stands_the_reporter_down(self, after: State, placed: CallId?) -> Bool {
  if @command is :safety(_) {
    placed is some(id) and after.has_stood_down(@before, @sender, id)
  }
}

// From then on they're given no new call, until they send READY.
spec fn Change.keeps_reporters_stood_down(self, after: State) -> Bool {
  every name: Name {
    after.keeps_stood_down(@before, name) or (@command is :ready and name == @sender)
  }
}
