// What each technician is qualified for.
part of state

pub const max_skills = 32

pub data Qualifications { skills: List<Name> }

fn State.skills_of(self, technician: Name) -> List<Name> {
  @qualifications.get(technician)?.skills else []
}

// The skills that count, which are those of the people who are technicians in this run.
pub fn State.crew(self, technicians: Set<Name>) -> List<(Name, Qualifications)> {
  @qualifications.all().to_list().filter(((name, _)) => technicians.has(name))
}

fn State.is_known_skill(self, skill: Name, technicians: Set<Name>) -> Bool {
  claim result == @has_skill_among(technicians, skill)

  @crew(technicians).any(((_, row)) => row.skills.has(skill))
}

fn State.may_take(self, technician: Name, id: CallId) -> Bool {
  @calls.get(id) is some(call) and dispatch.is_qualified(@skills_of(technician), call.need)
}

pub fn State.qualify(edit self, technician: Name, take skills: List<Name>, now: Moment) {
  claim @is_ready_to_settle(old self, now)

  @qualifications.put(technician, Qualifications { skills })
  if @job_of(technician) is some(job) and not @may_take(technician, job.call) {
    @interrupt(technician, :unqualified, now)
  }
}
