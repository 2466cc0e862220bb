// The technicians: what they're qualified for, who is on duty, and which call each of them has.
part of state

pub const max_skills = 32

// A connection can look alive long after its technician has walked out of range.
const time_to_answer = 2m

pub data Qualifications { skills: List<Name> }

pub type Duty = free(since: Moment) | busy(Job)

pub data Job {
  call: CallId,
  answer_by: Moment? = none,   // none once the technician has answered
  suggestion: CallId? = none,  // a worse call, which is waiting
}

pub data DutyIndexes { call: store.Index<CallId> }

pub DutyIndexes is store.Indexes<Name, Duty> {
  fn add_keys(edit self, _technician: Name, duty: Duty) {
    if duty is :busy(job) { @call.add_unique(job.call) }  // A call has one technician at most.
  }
}

fn State.skills_of(self, technician: Name) -> List<Name> {
  @qualifications.get(technician)?.skills else []
}

pub fn State.job_of(self, technician: Name) -> Job? {
  :busy(job) = try @duties.get(technician) else return none
  job
}

pub fn State.technician_on(self, id: CallId) -> Name? {
  (name, _) = try @duties.find(it => it.call, id)
  name
}

fn State.may_take(self, technician: Name, id: CallId) -> Bool {
  @calls.get(id) is some(call) and dispatch.is_qualified(@skills_of(technician), call.need)
}

pub fn State.qualify(edit self, technician: Name, take skills: List<Name>, now: Moment) {
  @qualifications.put(technician, Qualifications { skills })
  if @job_of(technician) is some(job) and not @may_take(technician, job.call) {
    @interrupt(technician, :unqualified, now)
  }
}

pub fn State.start_duty(edit self, technician: Name, now: Moment) {
  // so that CREW lists them
  if not @qualifications.has(technician) { @qualify(technician, [], now) }
  if not @duties.has(technician) { @duties.insert(technician, :free(now)) }
}

pub fn State.end_duty(edit self, technician: Name, why: Interruption, now: Moment) {
  @interrupt(technician, why, now)
  @duties.remove(technician)
}

// Ends the duty of the technicians who have gone or haven't answered, so that their calls pass to
// others.
pub fn State.check_on_crew(edit self, gone: [Name], now: Moment) {
  for name in gone { @end_duty(name, :disconnected, now) }

  for name in @duties.all().keys() {
    if @job_of(name)?.answer_by is some(deadline) and now >= deadline {
      @end_duty(name, :silent, now)
    }
  }

  @settle(now)
}

// Takes a technician off their call, if they have one. It keeps its place in the queue.
fn State.interrupt(edit self, technician: Name, why: Interruption, now: Moment) {
  job = @job_of(technician) else return
  @record(job.call, technician, :left(why), now)
  @duties.put(technician, :free(now))
}

fn State.connect(edit self, technician: Name, id: CallId, now: Moment) {
  @record(id, technician, :joined, now)
  @duties.put(technician, :busy(Job { call: id, answer_by: now + time_to_answer }))
}

// Returns whether this is the first that a call has heard from its technician.
fn State.note_answer(edit self, name: Name, id: CallId) -> Bool {
  job = @job_of(name) else return false
  if job.call != id or job.answer_by is none { return false }
  @duties.put(name, :busy(Job { ..job, answer_by: none }))
  true
}

// Breaks off a technician's call for the one that's suggested to them.
pub fn State.switch(edit self, technician: Name, id: CallId, now: Moment) {
  @settle(now)  // The suggestion may have gone stale since the last change.
  if @job_of(technician)?.suggestion != some(id) { fail Refusal.not_suggested }
  @interrupt(technician, :switched, now)
  @connect(technician, id, now)
  _ = @note_answer(technician, id)
}

// Connects all the calls that can be, and suggests the rest to the technicians who have milder
// ones. Every change ends with this.
pub fn State.settle(edit self, now: Moment) {
  queue = @queue(now)
  var waiting = queue.filter(ticket => @technician_on(ticket.id) is none)
  var free = @free_technicians()
  while dispatch.next_match(waiting, free) is some(found) {
    @connect(found.technician.name, found.ticket.id, now)
    waiting.retain(ticket => ticket.id != found.ticket.id)
    free.retain(each => each.name != found.technician.name)
  }

  for current in queue {
    technician = @technician_on(current.id) else continue
    @suggest(technician, dispatch.worse_call(waiting, @skills_of(technician), current)?.id)
  }
}

fn State.suggest(edit self, technician: Name, suggestion: CallId?) {
  job = @job_of(technician) else panic("the technician has a call")

  // Writing the same row again would cost a sync in every round.
  if job.suggestion != suggestion { @duties.put(technician, :busy(Job { ..job, suggestion })) }
}

fn State.free_technicians(self) -> List<Candidate> {
  @duties.all().to_list().filter_map(((name, duty)) => match duty {
    :free(since) => some(Candidate { name, skills: @skills_of(name), free_since: since })
    :busy(_) => none
  })
}
