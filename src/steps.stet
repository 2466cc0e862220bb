// What holds between the steps of a change. Users aren't promised any of this, and none of it runs.
// The proofs use it to get from each method's claims to those of guarantees.stet.
part of state

// ## How the technicians stand

// Whether a technician has the call and the declines that they had. Here and below, `reported` is a
// call that a SAFETY has just joined, which ends its declines.
spec fn State.keeps_job(self, before: State, name: Name, reported: CallId?) -> Bool {
  @call_of(name) == before.call_of(name) and @keeps_declines(before, name, reported)
}

// Whether nothing has changed for a technician but their suggestion and their time to answer.
spec fn State.stands_as_before(self, before: State, name: Name, reported: CallId?) -> Bool {
  @keeps_job(before, name, reported)
    and @may_be_hurt(name) == before.may_be_hurt(name)
    and (@call_of(name) is not none or @duties.row(name) == before.duties.row(name))
}

spec fn State.all_stand_as_before(self, before: State) -> Bool {
  every name: Name { @stands_as_before(before, name, reported: none) }
}

// Everyone stands as before, or else was free and has been given a call that was theirs to take.
spec fn State.only_connects_since(self, before: State) -> Bool {
  every name: Name {
    @stands_as_before(before, name, reported: none)
      or (@call_of(name) is some(id)
        and before.is_free(name)
        and before.could_take(name, id)
        and @keeps_declines(before, name, reported: none)
        and not @may_be_hurt(name))
  }
}

// Everyone keeps their job or is left with none, and whoever was stood down stays so.
spec fn State.only_releases_since(self, before: State, reported: CallId?) -> Bool {
  every name: Name {
    @keeps_stood_down(before, name)
      and (@call_of(name) is none or @keeps_job(before, name, reported))
  }
}

// Nobody who has been taken off a call since `before` is free to be given it again, unless it's the
// one that was passed.
pub spec fn State.gives_no_call_back(self, before: State, passed: CallId?) -> Bool {
  if before.is_consistent() {
    every name: Name {
      if before.call_of(name) is some(id) and passed != some(id) {
        not (@is_free(name) and @could_take(name, id))
      }
    }
  }
}

// ## The other rows

// This holds between the steps of a change, as well as after it.
pub spec fn State.is_consistent(self) -> Bool {
  @calls_are_on_the_line()
    and @ids_are_used_once()
    and has_no_gaps(@entries)
    and @all_are_qualified()
    and @no_call_is_shared()
    and @holds_are_sound()
}

// Only a danger may be at no known station.
spec fn State.calls_are_on_the_line(self) -> Bool {
  every id: CallId {
    if @calls.row(id) is some(call) {
      if call.station is some(name) { @has_station(name) } else { call.need is :safety }
    }
  }
}

// A call's number is never used again, so forgetting a closed call can't touch an open one.
spec fn State.ids_are_used_once(self) -> Bool {
  (every id: CallId {
    if @calls.row(id) is not none { Int(id) <= @calls_placed }
  })
    and every turn: Int {
      if @closed.row(turn) is some(id) { Int(id) <= @calls_placed and @calls.row(id) is none }
    }
}

// A conversation's entries are numbered from 0 with none missing, so a feed that finds no next
// entry has sent them all.
spec fn has_no_gaps(entries: store.Table<EntryKey, Entry>) -> Bool {
  opaque
  every id: CallId {
    every number: Int {
      (entries.row((id, number)) is not none) == (0 <= number < entries.count_in(:under(id)))
    }
  }
}

// Only an open breakdown is ever held, and it has no technician.
spec fn State.holds_are_sound(self) -> Bool {
  (every id: CallId {
    if @is_held(id) { @calls.row(id) is some(call) and call.need is not :safety }
  })
    and every name: Name {
      if @call_of(name) is some(id) { not @is_held(id) }
    }
}

// Only a closed call's hold has been touched.
spec fn State.keeps_holds(self, before: State) -> Bool {
  every id: CallId {
    @holds.row(id) == before.holds.row(id) or @calls.row(id) is none
  }
}

// No entry has been changed or removed, and any new ones are on open calls.
spec fn State.only_adds_entries(self, before: State) -> Bool {
  every key: EntryKey {
    @entries.row(key) == before.entries.row(key)
      or (before.entries.row(key) is none and @calls.row(key.0) is not none)
  }
}

// ## From a command to `settle`

// What a step has to keep to if it may take technicians off their calls, and closes none.
spec fn State.interrupts_safely(self, before: State) -> Bool {
  if before.is_consistent() {
    @is_consistent() and @only_adds_entries(before) and @only_releases_since(before, reported: none)
  }
}

// What a command has to keep to for `settle` to make the guarantees true again. READY, SWITCH and
// DECLINE do more for their sender than this allows, so they have claims of their own.
spec fn State.is_ready_to_settle(self, before: State, now: Moment) -> Bool {
  @is_ready_to_settle_after(before, now, passed: none, reported: none)
}

// The same, with the exception that a PASS or a SAFETY makes for its own call.
spec fn State.is_ready_to_settle_after(
  self,
  before: State,
  now: Moment,
  passed: CallId?,
  reported: CallId?,
) -> Bool {
  if before.is_consistent() {
    @is_consistent()
      and @keeps_conversations(before)
      and @backdates_nothing(before, now)
      and @only_releases_since(before, reported)
      and @gives_no_call_back(before, passed)
  }
}

// Connecting more calls only takes some away from those that are waiting.
pub proof fn order_survives_settling(
  before: State,
  unsettled: State,
  after: State,
  queue: [Ticket],
) {
  require identical(after.calls, unsettled.calls),
    identical(after.holds, unsettled.holds),
    identical(after.qualifications, unsettled.qualifications)
  require after.only_connects_since(unsettled), after.took_calls_in_order(unsettled, queue)
  require unsettled.took_calls_in_order(before, queue)
  claim after.took_calls_in_order(before, queue)
}
