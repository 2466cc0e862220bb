// Who is on duty, and which call each of them has.
part of state

// A connection can look alive long after its technician has walked out of range.
const time_to_answer = 2m

pub type Duty = free(since: Moment) | busy(Job)

pub data Job {
  call: CallId,
  joined: Int = 0,                // its `joined` entry, which tells two turns on one call apart
  answer_by: Moment? = none,      // none once the technician has answered
  suggestion: CallId? = none,     // a worse call, which is waiting
  declined: Set<CallId> = Set(),  // the calls that they won't break off this one for
  times_declined: Int = 0,        // which tells two suggestions of one call apart
  may_be_hurt: Bool = false,      // They've reported another danger, and haven't sent READY since.
}

pub data DutyIndexes { call: store.Index<CallId> }

pub DutyIndexes is store.Indexes<Name, Duty> {
  fn add_keys(edit self, _technician: Name, duty: Duty) {
    if duty is :busy(job) { @call.add_unique(job.call) }  // A call has one technician at most.
  }
}

pub fn State.job_of(self, technician: Name) -> Job? {
  :busy(job) = try @duties.get(technician) else return none
  job
}

pub fn State.technician_on(self, id: CallId) -> Name? {
  claim every name: Name { (result == some(name)) == (@call_of(name) == some(id)) }

  (name, _) = try @duties.find(it => it.call, id)
  name
}

pub fn State.start_duty(edit self, technician: Name, now: Moment) {
  claim @duties.row(technician) is not none
  claim identical(self, State { ..old self, duties: @duties, qualifications: @qualifications })
  claim @duties.differs_only_at(old @duties, technician)
  claim if (old self).is_consistent() { @is_consistent() }
  claim @keeps_job(old self, technician, reported: none)
  claim @gives_no_call_back(old self, passed: none)

  // so that CREW lists them
  if not @qualifications.has(technician) {
    @qualifications.insert(technician, Qualifications { skills: [] })
  }

  if not @duties.has(technician) { @duties.insert(technician, :free(now)) }
  if @job_of(technician) is some(job) and job.may_be_hurt {
    @duties.put(technician, :busy(Job { ..job, may_be_hurt: false }))
  }
}

pub fn State.end_duty(edit self, technician: Name, why: Interruption, now: Moment) {
  claim @interrupts_safely(old self)

  claim @gives_no_call_back(old self, passed: none)

  @interrupt(technician, why, now)
  @duties.remove(technician)
}

// Someone who has reported a danger may be hurt, so they go off duty. If they're seeing to another,
// that waits until they're released from it.
fn State.stand_down(edit self, caller: Name, reported: CallId, now: Moment) {
  claim identical(self, State { ..old self, duties: @duties, entries: @entries })
  claim @duties.differs_only_at(old @duties, caller)
  claim @has_stood_down(old self, caller, reported)
  claim @interrupts_safely(old self)

  if @job_of(caller) is some(job)
      and job.call != reported
      and @calls.get(job.call)?.need == some(:safety) {
    @duties.put(caller, :busy(Job { ..job, may_be_hurt: true }))
  } else {
    @end_duty(caller, :away, now)
  }
}

// Takes a technician off their call, if they have one. It keeps its place in the queue.
fn State.interrupt(edit self, technician: Name, why: Interruption, now: Moment) {
  claim identical(self, State { ..old self, duties: @duties, entries: @entries })
  claim @duties.differs_only_at(old @duties, technician)
  claim @call_of(technician) is none and @keeps_stood_down(old self, technician)
  claim if (old self).all_are_qualified() { @only_adds_entries(old self) }
  claim if has_no_gaps(old @entries) { has_no_gaps(@entries) }

  job = @job_of(technician) else return
  @log_event(job.call, technician, :left(why), now)
  @release(technician, now)
}

// Every job ends here. Its technician is then free, unless they may be hurt.
fn State.release(edit self, technician: Name, now: Moment) {
  job = @job_of(technician) else panic("the technician has a call")
  if job.may_be_hurt { @duties.remove(technician) } else { @duties.put(technician, :free(now)) }
}

fn State.connect(edit self, technician: Name, id: CallId, now: Moment) {
  claim identical(self, State {
    ..old self,
    duties: @duties,
    entries: @entries,
    first_choices: @first_choices,
  })

  claim @duties.differs_only_at(old @duties, technician)
  claim @call_of(technician) == some(id) and @answer_is_due_soon(technician, now)
  claim every other: CallId { not @has_declined(technician, other) }
  claim not @may_be_hurt(technician)
  claim if @calls.row(id) is not none { @only_adds_entries(old self) }
  claim if has_no_gaps(old @entries) { has_no_gaps(@entries) }

  joined = @entries.count_under(id)
  @log_event(id, technician, :joined, now)
  @first_choices.remove(id)
  @duties.put(technician, :busy(Job { call: id, joined, answer_by: now + time_to_answer }))
}

pub fn State.owes_answer(self, name: Name, id: CallId) -> Bool {
  @job_of(name) is some(job) and job.call == id and job.answer_by is not none
}

// Returns whether this is the first that a call has heard from its technician.
fn State.note_answer(edit self, name: Name, id: CallId) -> Bool {
  claim identical(self, State { ..old self, duties: @duties })
  claim @all_stand_as_before(old self)

  job = @job_of(name) else return false
  if not @owes_answer(name, id) { return false }
  @duties.put(name, :busy(Job { ..job, answer_by: none }))
  true
}
