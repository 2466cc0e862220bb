// The open calls. A station is stopped while it has one.
part of state

// Safety calls aren't limited by this, since there's at most one for each station and each person.
const max_open_calls = 1000

// A danger may be at no known station. Its call then stops nothing, and is its one caller's.
pub data Call { station: Name?, need: Need, callers: List<Name>, was_held: Bool = false }

// Whether supervisors hear it without asking.
fn Call.is_supervised(self) -> Bool { @need is :safety or @was_held }

pub data CallIndexes {
  station: store.Index<Text>,
  caller: store.Index<Text>,
  supervised: store.Index<CallId>,
}

pub CallIndexes is store.Indexes<CallId, Call> {
  fn add_keys(edit self, id: CallId, call: Call) {
    claim every key: Text {
      @station.has(key) == ((old @station).has(key) or key == place_word(call.station))
    }

    @station.add(place_word(call.station))
    if call.is_supervised() { @supervised.add(id) }
    for name in call.callers { @caller.add(name) }
  }
}

pub fn State.call(self, id: CallId) -> Call { @calls.get(id) else fail Refusal.no_call }

spec fn State.has_call_at(self, station: Name) -> Bool {
  any id: CallId {
    @calls.row(id) is some(call) and call.station == some(station)
  }
}

pub fn State.is_stopped(self, station: Name) -> Bool {
  claim result == @has_call_at(station)

  @calls.count_by(it => it.station, station) > 0
}

// The open calls that a person hears without asking.
pub fn State.calls_concerning(self, person: Person) -> Set<CallId> {
  claim if @call_of(person.name) is some(id) { result.has(id) }

  var ids = Set.of(@calls.all_with_key(it => it.caller, person.name).keys())
  if @job_of(person.name) is some(job) { ids.add(job.call) }
  if person.role is :supervisor { ids.extend(@calls.all_by(it => it.supervised).keys()) }

  ids
}

// Whether this person has placed an open safety call for the place, whose conversation is full.
pub spec fn State.is_reported_and_full(self, station: Name?, caller: Name) -> Bool {
  any id: CallId {
    @calls.row(id) is some(call)
      and call.station == station
      and call.need is :safety
      and (call.callers.has(caller) or @has_event(id, caller, :called(station, :safety)))
      and @entries.count_in(:under(id)) >= max_entries
  }
}

// Whether it's a station on the line, or no station at all.
spec fn State.is_a_place(self, station: Name?) -> Bool {
  if station is some(name) { @has_station(name) }
}

// Opens a call. If the station already has one for the same need, the caller joins that instead, so
// it's safe to call twice. With no station, they only join a call of their own.
fn State.place_call(
  edit self,
  caller: Person,
  station: Name?,
  need: Need,
  message: Message?,
  now: Moment,
) -> CallId {
  proved require station is not none or need is :safety
  claim if succeeds { @is_ready_to_settle(old self, now) }
  claim if succeeds and (old self).is_consistent() {
    every id: CallId { @keeps_call(old self, id) }
  }

  claim if succeeds { @all_stand_as_before(old self) }
  claim if succeeds { @is_calling(caller.name, result, station, need) }
  claim if succeeds and station is none { @has_same_forecast_as(old self) }

  // At no known station, they join their own call if they have one, and never anyone else's.
  claim if succeeds and station is none {
    if any id: CallId { (old self).is_calling(caller.name, id, none, need) } {
      (old self).is_calling(caller.name, result, none, need)
    } else {
      (old @calls).row(result) is none
    }
  }

  // However many calls are open, a danger on the line or at no known station can be reported. Only
  // a caller who has already reported it can be refused, for adding to a conversation that's full.
  claim if need is :safety and (old self).is_a_place(station) and fails {
    message is not none and (old self).is_reported_and_full(station, caller.name)
  }

  found = @find_call(caller.name, station, need)
  id = found else @open_call(station, need, now)
  if not @call(id).callers.has(caller.name) {
    _ = @calls.update(id, call => call.callers.push(caller.name))
    is_logged = @try_to_log(id, caller.name, :called(station, need), :other, now)
    prove if need is :safety and found is not none and not is_logged {
      (old self).is_reported_and_full(station, caller.name)
    }

    occasion: Occasion = if found is none or is_logged { :logged_call } else { :other }
    @log_message(id, caller.name, message, occasion, now)
  } else if message is some(text) {
    @say(caller, id, text, now)
  }

  id
}

// Places a call for a skill. One that's open can be joined even if nobody has its skill any more.
pub fn State.report_stoppage(
  edit self,
  technicians: Set<Name>,
  caller: Person,
  station: Name,
  skill: Name,
  message: Message?,
  now: Moment,
) -> CallId {
  claim if succeeds { @is_ready_to_settle(old self, now) }
  claim if succeeds and (old self).is_consistent() {
    every id: CallId { @keeps_call(old self, id) }
  }

  claim if succeeds { @all_stand_as_before(old self) }
  claim if succeeds {
    (old @calls).row(result) is not none or @has_skill_among(technicians, skill)
  }

  if @find_call(caller.name, station, :skill(skill)) is none
      and not @is_known_skill(skill, technicians) {
    fail Refusal.no_skill
  }

  @place_call(caller, station, :skill(skill), message, now)
}

// Places a safety call, and takes a technician who placed it off duty. Whoever declined the call
// didn't know of this report, so they're asked again.
pub fn State.report_danger(
  edit self,
  caller: Person,
  station: Name?,
  message: Message?,
  now: Moment,
) -> CallId {
  claim if succeeds {
    @is_ready_to_settle_after(old self, now, passed: none, reported: result)
  }

  claim if succeeds and (old self).is_consistent() {
    @has_stood_down(old self, caller.name, result)
      and every id: CallId { @keeps_call(old self, id) }
  }

  claim if succeeds {
    every name: Name {
      name == caller.name or @is_on_duty(name) == (old self).is_on_duty(name)
    }
  }

  claim if succeeds { @is_calling(caller.name, result, station, :safety) }
  claim if succeeds and station is none { @has_same_forecast_as(old self) }
  claim if (old self).is_a_place(station) and fails {
    message is not none and (old self).is_reported_and_full(station, caller.name)
  }

  id = @place_call(caller, station, :safety, message, now)
  @stand_down(caller.name, id, now)
  @end_declines_of(id)
  id
}

spec fn State.would_join(self, caller: Name, id: CallId, station: Name?, need: Need) -> Bool {
  @calls.row(id) is some(call)
    and call.station == station
    and call.need == need
    and (station is not none or call.callers.has(caller))
}

fn State.find_call(self, caller: Name, station: Name?, need: Need) -> CallId? {
  claim match result {
    some(id) => @would_join(caller, id, station, need)
    none => every id: CallId { not @would_join(caller, id, station, need) }
  }

  at_station = @calls.all_with_key(it => it.station, place_word(station)).to_list()
  (id, _) = try at_station.first_where(
    ((_, call)) => call.need == need and (station is not none or call.callers.has(caller))
  )
  id
}

// Whether they've placed or joined the open call for this place and need, even if they then
// canceled.
pub fn State.has_called(self, caller: Name, station: Name?, need: Need) -> Bool {
  @find_call(caller, station, need) is some(id) and @has_logged(id, caller, :called(station, need))
}

fn State.open_call(edit self, station: Name?, need: Need, now: Moment) -> CallId {
  proved require station is not none or need is :safety
  claim if succeeds { @is_ready_to_settle(old self, now) }
  claim if succeeds and station is not none { @has_caught_up(old self, now) }

  if station is some(name) and not @is_on_the_line(name) { fail Refusal.no_station }
  if need is not :safety and @calls.size() >= max_open_calls { fail Refusal.too_many_calls }

  if station is not none { @catch_up(now) }
  @calls_placed += 1
  id = CallId(@calls_placed)
  @calls.insert(id, Call { station, need, callers: [] })
  id
}

// The call stays open as long as anyone else still wants help.
pub fn State.cancel(edit self, caller: Name, id: CallId, now: Moment) {
  claim if succeeds { @is_ready_to_settle(old self, now) }
  claim if succeeds { @keeps_holds(old self) }
  claim if succeeds { @calls.differs_only_at(old @calls, id) }
  claim if succeeds and (old self).has_no_station(id) { @has_same_forecast_as(old self) }

  var call = @call(id)
  _ = call.callers.remove(call.callers.find(caller) else fail Refusal.not_yours)
  @calls.put(id, call)
  @log_event(id, caller, :canceled, now)
  prove @is_ready_to_settle(old self, now)
  if call.callers.is_empty() { @close_call(caller, id, now) }
}

fn State.is_in_charge(self, person: Person, id: CallId) -> Bool {
  person.role is :supervisor or @technician_on(id) == some(person.name)
}

// Returns a call that this person may pass or hold.
fn State.breakdown_under(self, person: Person, id: CallId) -> Call {
  call = @call(id)
  if not @is_in_charge(person, id) { fail Refusal.not_yours }
  if call.need is :safety { fail Refusal.safety_call }
  call
}

// Changes the skill that a call needs, and takes its technician off it.
pub fn State.pass(
  edit self,
  technicians: Set<Name>,
  person: Person,
  id: CallId,
  skill: Name,
  message: Message?,
  now: Moment,
) {
  claim if succeeds {
    @is_ready_to_settle_after(old self, now, passed: id, reported: none)
  }

  claim if succeeds {
    @keeps_breakdown(old self, id) and @has_same_forecast_as(old self)
  }

  claim if succeeds { @calls.differs_only_at(old @calls, id) }
  claim if succeeds { @calls.row(id)?.need == some(:skill(skill)) }
  claim if succeeds { @has_skill_among(technicians, skill) }
  claim if succeeds {
    every name: Name { @call_of(name) != some(id) }
  }

  call = @breakdown_under(person, id)
  if @find_call(person.name, call.station, :skill(skill)) is not none {
    fail Refusal.already_called
  }

  if not @is_known_skill(skill, technicians) { fail Refusal.no_skill }

  @log_message(id, person.name, message, :other, now)
  @log_event(id, person.name, :passed(skill), now)
  if @technician_on(id) is some(technician) { @interrupt(technician, :passed, now) }
  prove @interrupts_safely(old self)
  @calls.put(id, Call { ..call, need: :skill(skill) })
}

pub fn State.finish(edit self, person: Person, id: CallId, note: Message?, now: Moment) {
  claim if succeeds { @is_ready_to_settle(old self, now) }
  claim if succeeds { @keeps_holds(old self) }
  claim if succeeds { @calls.differs_only_at(old @calls, id) }
  claim if succeeds and (old self).has_no_station(id) { @has_same_forecast_as(old self) }

  if not @calls.has(id) { fail Refusal.no_call }
  if not @is_in_charge(person, id) { fail Refusal.not_yours }
  @log_message(id, person.name, note, :closing, now)
  @close_call(person.name, id, now)
}

fn State.close_call(edit self, who: Name, id: CallId, now: Moment) {
  claim if succeeds { @is_ready_to_settle(old self, now) }
  claim if succeeds { @keeps_holds(old self) }
  claim if succeeds { @calls.differs_only_at(old @calls, id) }
  claim if succeeds {
    if (old self).has_no_station(id) {
      @has_same_forecast_as(old self)
    } else {
      @has_caught_up(old self, now)
    }
  }

  call = @call(id)
  if call.station is not none { @catch_up(now) }
  if @technician_on(id) is some(technician) { @release(technician, now) }

  // Nobody has the call now, so it can go.
  prove if (old self).is_consistent() {
    @is_consistent() and @only_releases_since(old self, reported: none)
  }

  @closed_as.put(id, call)
  @calls.remove(id)
  @holds.remove(id)
  @first_choices.remove(id)
  @log_event(id, who, :closed, now)

  // The call is closed, and all that's left is to forget an old one.
  prove @backdates_nothing(old self, now)
  prove if (old self).is_consistent() { @is_consistent() }
  prove @is_ready_to_settle(old self, now)
  @archive(id)
}
