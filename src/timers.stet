// What happens as time passes, in the round that rounds.stet makes each second.
part of state

// Ends the duty of the technicians who have gone, and then checks on all that waits for a time.
//
// `now` is the change's time, which stands still if the machine's clock is set back by under a
// minute. That would stretch a hold, so holds go by `clock`, which is set back with it.
pub fn State.make_round(edit self, gone: [Name], clock: Moment, now: Moment) {
  claim @keeps_guarantees(old self, now)
  claim if (old self).is_valid() { @follows_the_queue(old self, now) }
  claim identical(@calls, old @calls)  // An interrupted call stays open.

  // Whoever is still on duty keeps their declines.
  claim if (old self).is_valid() {
    every name: Name {
      if @is_on_duty(name) { @keeps_declines(old self, name, reported: none) }
    }
  }

  claim if (old self).is_valid() {
    every name: Name { @keeps_stood_down(old self, name) }
  }

  // Nothing is left waiting for a clock that was set back.
  claim @answers_are_due_soon(now)
  claim if @floor is some(floor) { floor.as_of <= now }

  // No hold is overdue, has ended early, or has more time left than it was given.
  claim every id: CallId { @has_checked_hold(old self, id, clock) }

  for name in gone {
    invariant @interrupts_safely(old self)

    @end_duty(name, :disconnected, now)
  }

  @check_on_answers(now)
  @check_on_holds(clock, now)
  @check_on_forecast(now)
  @settle(now)
}

fn State.check_on_answers(edit self, now: Moment) {
  claim identical(self, State { ..old self, duties: @duties, entries: @entries })
  claim @answers_are_due_soon(now)
  claim @interrupts_safely(old self)

  claim every name: Name {
    if @is_on_duty(name) {
      (old self).is_on_duty(name) and @keeps_declines(old self, name, reported: none)
    }
  }

  names = @duties.all().keys()
  for done, name in names {
    invariant every other: Name { @answer_is_due_soon(other, now) or names[done..].has(other) }

    @check_on_answer(name, now)
  }
}

// A technician who hasn't answered in time goes off duty, so that their call passes to another.
fn State.check_on_answer(edit self, technician: Name, now: Moment) {
  claim identical(self, State { ..old self, duties: @duties, entries: @entries })
  claim @duties.differs_only_at(old @duties, technician)
  claim @answer_is_due_soon(technician, now)
  claim @interrupts_safely(old self)

  job = @job_of(technician) else return
  deadline = job.answer_by else return
  if now >= deadline {
    @end_duty(technician, :silent, now)
  } else if deadline > now + time_to_answer {
    // The clock was set back, so their time starts again.
    @duties.put(technician, :busy(Job { ..job, answer_by: now + time_to_answer }))
  }
}

fn State.check_on_holds(edit self, clock: Moment, now: Moment) {
  claim identical(self, State { ..old self, holds: @holds, entries: @entries })
  claim every id: CallId { @has_checked_hold(old self, id, clock) }
  claim if (old self).is_consistent() { @is_consistent() and @only_adds_entries(old self) }

  ids = @holds.all().keys()
  for done, id in ids {
    invariant every other: CallId {
      @has_checked_hold(old self, other, clock)
        or (ids[done..].has(other) and @holds.row(other) == (old @holds).row(other))
    }

    @check_on_hold(id, clock, now)
  }
}

// Ends a hold whose time is up by the clock. If that has been set back so far that the hold has
// more time than it was given, its time starts again.
fn State.check_on_hold(edit self, id: CallId, clock: Moment, now: Moment) {
  claim identical(self, State { ..old self, holds: @holds, entries: @entries })
  claim @holds.differs_only_at(old @holds, id)
  claim @has_checked_hold(old self, id, clock)
  claim if (old self).is_consistent() { @is_consistent() and @only_adds_entries(old self) }

  hold = @holds.get(id) else return
  if clock >= hold.until {
    @holds.remove(id)
    @log_event(id, hold.by, :hold_expired, now)
  } else if hold.until > clock + hold.length {
    @holds.put(id, Hold { ..hold, until: clock + hold.length })
  }
}

// If the clock has been set back to before the bins were saved, the forecast starts again from now.
fn State.check_on_forecast(edit self, now: Moment) {
  claim succeeds and identical(self, State { ..old self, floor: @floor })
  claim @is_ready_to_settle(old self, now)
  claim if @floor is some(floor) { floor.as_of <= now }

  if @floor is some(floor) and floor.as_of > now { @catch_up(now) }
}
