// What a technician can do about a worse call that's suggested to them.
part of state

// Returns a technician's job, and fails unless this call is still suggested to them.
fn State.confirm_suggestion(edit self, technician: Name, id: CallId, now: Moment) -> Job {
  claim if succeeds and (old self).is_valid() {
    @all_stand_as_before(old self) and @could_take(technician, id)
  }

  @settle(now)  // The suggestion may have gone stale since the last change.
  job = @job_of(technician) else fail Refusal.not_suggested
  if job.suggestion != some(id) { fail Refusal.not_suggested }
  job
}

// Breaks off a technician's call for the one that's suggested to them.
pub fn State.switch(edit self, technician: Name, id: CallId, now: Moment) {
  claim identical(self, State {
    ..old self,
    duties: @duties,
    entries: @entries,
    first_choices: @first_choices,
  })

  claim if succeeds and (old self).is_valid() { @is_consistent() and @only_adds_entries(old self) }
  claim if succeeds and (old self).is_valid() {
    @call_of(technician) == some(id) and every other: Name {
      other == technician or @keeps_job(old self, other, reported: none)
    }
  }

  claim if succeeds and (old self).is_valid() {
    (old self).call_of(technician) != some(id)
      and every other: CallId { not @has_declined(technician, other) }
  }

  claim if succeeds and (old self).is_valid() {
    every name: Name { @keeps_stood_down(old self, name) }
  }

  claim if succeeds and (old self).is_valid() {
    if (old self).queue(now) returns queue { @took_calls_in_order(old self, queue) }
  }

  claim if succeeds and (old self).is_valid() and not @is_safety_call(id) {
    every other: CallId { not (@is_safety_call(other) and @is_waiting(other)) }
  }

  _ = @confirm_suggestion(technician, id, now)
  prove if (old self).is_valid() and not @is_safety_call(id) {
    not @is_safety_call(@call_of(technician))
      and every other: CallId { not (@is_safety_call(other) and @is_waiting(other)) }
  }

  // The call that they're leaving is behind the one that they're taking.
  prove if (old self).is_valid() {
    if (old self).queue(now) returns queue {
      every current in queue {
        every worse in queue {
          if @call_of(technician) == some(current.id) and worse.id == id {
            is_worse(worse, current)
          }
        }
      }
    }
  }

  spec settled = self
  @interrupt(technician, :switched, now)
  @connect(technician, id, now)
  prove if (old self).is_valid() { @is_consistent() }
  _ = @note_answer(technician, id)

  // The only call that has begun to wait is the milder one that they left.
  prove every other: CallId {
    if @could_take(technician, other) {
      settled.could_take(technician, other) or settled.call_of(technician) == some(other)
    }
  }
}

// Turns down the call that's suggested to a technician, until they're released from their own or a
// SAFETY joins it.
pub fn State.decline(edit self, technician: Name, id: CallId, message: Message?, now: Moment) {
  claim identical(self, State {
    ..old self,
    duties: @duties,
    entries: @entries,
    first_choices: @first_choices,
  })

  claim if succeeds and (old self).is_valid() { @is_valid() and @only_adds_entries(old self) }
  claim if succeeds and (old self).is_valid() {
    every name: Name {
      @call_of(name) == (old self).call_of(name) and @keeps_stood_down(old self, name)
    }
  }

  claim if succeeds and (old self).is_valid() {
    every name: Name {
      every other: CallId {
        if @calls.row(other) is not none {
          @has_declined(name, other)
            == ((old self).has_declined(name, other) or (name == technician and other == id))
        }
      }
    }
  }

  job = @confirm_suggestion(technician, id, now)
  @log_message(id, technician, message, :other, now)
  @log_event(id, technician, :declined, now)

  // Closed calls are dropped, so that a long job doesn't pile them up.
  var declined = job.declined.filter(other => @calls.has(other))
  declined.add(id)
  times_declined = job.times_declined + 1
  @duties.put(technician, :busy(Job { ..job, suggestion: none, declined, times_declined }))
}

// Lets a call be suggested again to everyone who has declined it.
fn State.end_declines_of(edit self, id: CallId) {
  claim identical(self, State { ..old self, duties: @duties })
  claim every name: Name { @stands_as_before(old self, name, reported: id) }

  names = @duties.all().keys()
  for done, name in names {
    invariant every other: Name {
      @stands_as_before(old self, other, reported: id)
        or (@stands_as_before(old self, other, reported: none) and names[done..].has(other))
    }

    job = @job_of(name) else continue
    if job.declined.has(id) {
      @duties.put(name, :busy(Job { ..job, declined: job.declined.filter(other => other != id) }))
    }
  }
}
