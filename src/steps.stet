// What holds between the steps of a change. Users aren't promised any of this, and none of it runs.
// The proofs use it to get from each method's claims to those of guarantees.stet.
part of state

// ## How the technicians stand

spec fn State.has_same_calls_as(self, before: State) -> Bool {
  every name: Name {
    @call_of(name) == before.call_of(name)
      and @has_same_declines_as(before, name)
      and @may_be_hurt(name) == before.may_be_hurt(name)
      and (@call_of(name) is not none or @duties.row(name) == before.duties.row(name))
  }
}

// Whether a technician stands as they did, apart from any decline of this call.
spec fn State.has_only_ended_decline(self, before: State, name: Name, id: CallId) -> Bool {
  @is_on_duty(name) == before.is_on_duty(name)
    and @call_of(name) == before.call_of(name)
    and @may_be_hurt(name) == before.may_be_hurt(name)
    and every other: CallId {
      other == id or @has_declined(name, other) == before.has_declined(name, other)
    }
}

// Everyone has the call that they had, or else was free and has one that was theirs to take.
spec fn State.only_connects_since(self, before: State) -> Bool {
  every name: Name {
    @has_same_declines_as(before, name)
      and @may_be_hurt(name) == before.may_be_hurt(name)
      and match @call_of(name) {
        none => @duties.row(name) == before.duties.row(name)
        some(id) =>
          before.call_of(name) == some(id) or (before.is_free(name) and before.could_take(name, id))
      }
  }
}

spec fn State.sends_nobody_since(self, before: State) -> Bool {
  every name: Name {
    @keeps_stood_down(before, name)
      and (@call_of(name) is none
        or (@call_of(name) == before.call_of(name) and @has_same_declines_as(before, name)))
  }
}

// Nobody who has been taken off a call since `before` is free to be given it again, unless it's the
// one that was passed.
pub spec fn State.gives_no_call_back(self, before: State, passed: CallId?) -> Bool {
  if before.is_consistent() {
    every name: Name {
      if before.call_of(name) is some(id) and passed != some(id) {
        not (@is_free(name) and @could_take(name, id))
      }
    }
  }
}

// ## The other rows

// This holds between the steps of a change, as well as after it.
pub spec fn State.is_consistent(self) -> Bool {
  @calls_are_on_the_line()
    and @ids_are_used_once()
    and has_no_gaps(@entries)
    and @all_are_qualified()
    and @no_call_is_shared()
    and @holds_are_sound()
}

// Only a danger may be at no known station.
spec fn State.calls_are_on_the_line(self) -> Bool {
  every id: CallId {
    if @calls.row(id) is some(call) {
      if call.station is some(name) { @has_station(name) } else { call.need is :safety }
    }
  }
}

// A call's number is never used again, so forgetting a closed call can't touch an open one.
spec fn State.ids_are_used_once(self) -> Bool {
  (every id: CallId {
    if @calls.row(id) is not none { Int(id) <= @calls_placed }
  })
    and every turn: Int {
      if @closed.row(turn) is some(id) { Int(id) <= @calls_placed and @calls.row(id) is none }
    }
}

// A conversation's entries are numbered from 0 with none missing, so a feed that finds no next
// entry has sent them all.
spec fn has_no_gaps(entries: store.Table<EntryKey, Entry>) -> Bool {
  opaque
  every id: CallId {
    every number: Int {
      (entries.row((id, number)) is not none) == (0 <= number < entries.count_in(:under(id)))
    }
  }
}

// Only an open breakdown is ever held, and it has no technician.
spec fn State.holds_are_sound(self) -> Bool {
  (every id: CallId {
    if @is_held(id) { @calls.row(id) is some(call) and call.need is not :safety }
  })
    and every name: Name {
      if @call_of(name) is some(id) { not @is_held(id) }
    }
}

// Only a closed call's hold has been touched.
spec fn State.keeps_holds(self, before: State) -> Bool {
  every id: CallId {
    @holds.row(id) == before.holds.row(id) or @calls.row(id) is none
  }
}

// No entry has been changed or removed, and any new ones are on open calls.
spec fn State.only_adds_entries(self, before: State) -> Bool {
  every key: EntryKey {
    @entries.row(key) == before.entries.row(key)
      or (before.entries.row(key) is none and @calls.row(key.0) is not none)
  }
}

// ## From a command to `settle`

// What a command has to keep to before `settle`, unless it's a READY, a SWITCH, a DECLINE or a
// SAFETY. It sends nobody to a call, whoever keeps theirs keeps their declines, and whoever is
// stood down stays so.
spec fn State.follows_from(self, before: State, now: Moment) -> Bool {
  if before.is_consistent() {
    @is_consistent()
      and @keeps_conversations(before)
      and @backdates_nothing(before, now)
      and @sends_nobody_since(before)
  }
}

// The same for a report of a danger, which ends the declines of that one call.
spec fn State.follows_from_report(self, before: State, reported: CallId, now: Moment) -> Bool {
  if before.is_consistent() {
    @is_consistent()
      and @keeps_conversations(before)
      and @backdates_nothing(before, now)
      and every name: Name {
        @keeps_stood_down(before, name)
          and if @call_of(name) is not none {
            @call_of(name) == before.call_of(name) and every id: CallId {
              @has_declined(name, id) == (before.has_declined(name, id) and id != reported)
            }
          }
      }
  }
}

// Connecting more calls only takes some away from those that are waiting.
pub proof fn order_survives_settling(
  before: State,
  unsettled: State,
  after: State,
  queue: [Ticket],
) {
  require identical(after.calls, unsettled.calls),
    identical(after.holds, unsettled.holds),
    identical(after.qualifications, unsettled.qualifications)
  require after.only_connects_since(unsettled), after.took_calls_in_order(unsettled, queue)
  require unsettled.took_calls_in_order(before, queue)
  claim after.took_calls_in_order(before, queue)
}
