// The technicians: what they're qualified for, who is on duty, and which call each of them has.
part of state

pub const max_skills = 32

pub data Qualifications { skills: List<Name> }

pub type Duty = free(since: Moment) | busy(Job)
pub data Job { call: CallId }

pub data DutyIndexes { call: store.Index<CallId> }

pub DutyIndexes is store.Indexes<Name, Duty> {
  fn add_keys(edit self, _technician: Name, duty: Duty) {
    if duty is :busy(job) { @call.add_unique(job.call) }  // A call has one technician at most.
  }
}

fn State.skills_of(self, technician: Name) -> List<Name> {
  @qualifications.get(technician)?.skills else []
}

pub fn State.job_of(self, technician: Name) -> Job? {
  :busy(job) = try @duties.get(technician) else return none
  job
}

pub fn State.technician_on(self, id: CallId) -> Name? {
  (name, _) = try @duties.find(it => it.call, id)
  name
}

fn State.may_take(self, technician: Name, id: CallId) -> Bool {
  @calls.get(id) is some(call) and dispatch.is_qualified(@skills_of(technician), call.need)
}

pub fn State.qualify(edit self, technician: Name, take skills: List<Name>, now: Moment) {
  @qualifications.put(technician, Qualifications { skills })
  if @job_of(technician) is some(job) and not @may_take(technician, job.call) {
    @interrupt(technician, :unqualified, now)
  }
}

pub fn State.start_duty(edit self, technician: Name, now: Moment) {
  // so that CREW lists them
  if not @qualifications.has(technician) { @qualify(technician, [], now) }
  if not @duties.has(technician) { @duties.insert(technician, :free(now)) }
}

pub fn State.end_duty(edit self, technician: Name, why: Interruption, now: Moment) {
  @interrupt(technician, why, now)
  @duties.remove(technician)
}

// Ends the duty of the technicians who have gone, so that their calls pass to others.
pub fn State.check_on_crew(edit self, gone: [Name], now: Moment) {
  for name in gone { @end_duty(name, :disconnected, now) }

  @settle(now)
}

// Takes a technician off their call, if they have one. It keeps its place in the queue.
fn State.interrupt(edit self, technician: Name, why: Interruption, now: Moment) {
  job = @job_of(technician) else return
  @record(job.call, technician, :left(why), now)
  @duties.put(technician, :free(now))
}

fn State.connect(edit self, technician: Name, id: CallId, now: Moment) {
  @record(id, technician, :joined, now)
  @duties.put(technician, :busy(Job { call: id }))
}

// Connects all the calls that can be. Every change ends with this.
pub fn State.settle(edit self, now: Moment) {
  var waiting = @queue(now).filter(ticket => @technician_on(ticket.id) is none)
  var free = @free_technicians()
  while dispatch.next_match(waiting, free) is some(found) {
    @connect(found.technician.name, found.ticket.id, now)
    waiting.retain(ticket => ticket.id != found.ticket.id)
    free.retain(each => each.name != found.technician.name)
  }
}

fn State.free_technicians(self) -> List<Candidate> {
  @duties.all().to_list().filter_map(((name, duty)) => match duty {
    :free(since) => some(Candidate { name, skills: @skills_of(name), free_since: since })
    :busy(_) => none
  })
}
