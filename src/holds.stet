// The calls that have been set aside. A held call is open, but it isn't waiting for a technician.
part of state

pub type HoldTime = Duration where 1s <= it <= 168h

pub data Hold { by: Name, length: HoldTime, until: Moment }

// Between two rounds, the clock may have run past the hold's end or been set back.
pub fn Hold.time_left(self, now: Moment) -> Duration { (@until - now).clamp(0s, @length) }

// Sets a call aside for this long from now, and takes its technician off it.
pub fn State.hold(
  edit self,
  person: Person,
  id: CallId,
  length: HoldTime,
  message: Message?,
  now: Moment,
) {
  claim if succeeds { @is_ready_to_settle(old self, now) }
  claim if succeeds {
    @keeps_breakdown(old self, id) and @has_same_forecast_as(old self)
  }

  claim if succeeds {
    every other: CallId { @keeps_call(old self, other) }
  }

  call = @breakdown_under(person, id)
  @log_message(id, person.name, message, :other, now)
  @log_event(id, person.name, :held(length), now)
  if @technician_on(id) is some(technician) {
    @interrupt(technician, :held, now)
    @first_choices.put(id, technician)
  }

  prove @interrupts_safely(old self)
  @calls.put(id, Call { ..call, was_held: true })
  @holds.put(id, Hold { by: person.name, length, until: now + length })
  prove @has_same_forecast_as(old self)
}

pub fn State.resume(edit self, who: Name, id: CallId, now: Moment) {
  claim if succeeds { @is_ready_to_settle(old self, now) }

  if not @calls.has(id) { fail Refusal.no_call }
  if not @holds.has(id) { fail Refusal.not_held }
  @holds.remove(id)
  @log_event(id, who, :resumed, now)
}
