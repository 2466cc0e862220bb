// Gives out the calls that are waiting, as dispatch.stet decides.
part of state

// Connects all the calls that can be, and suggests the rest to the technicians who have milder
// ones. Every change ends with this.
pub fn State.settle(edit self, now: Moment) {
  claim if (old self).is_consistent() { @is_settled_since(old self) }
  claim identical(self, State {
    ..old self,
    duties: @duties,
    entries: @entries,
    first_choices: @first_choices,
  })

  claim @only_connects_since(old self)
  claim if (old self).no_call_is_shared() { @no_call_is_shared() }
  claim @only_adds_entries(old self)
  claim if (old self).calls_are_on_the_line() { @nobody_waits_needlessly() }
  claim if (old self).answers_are_due_soon(now) { @answers_are_due_soon(now) }
  claim if (old self).queue(now) returns queue {
    @took_calls_in_order(old self, queue) and @all_are_well_advised(queue)
  }

  queue = @queue(now)
  waiting = @connect_calls(queue, now)
  prove if (old self).is_consistent() { @is_consistent() }
  @suggest_calls(queue, waiting)
  prove if (old self).is_consistent() { @is_consistent() }
  prove if (old self).is_consistent() {
    every name: Name {
      if @call_of(name) is some(id) {
        any current in queue { current.id == id and @is_well_advised(name, current, queue) }
      }
    }
  }

  // Whoever has a breakdown while a danger waits had it already, and is asked about no other.
  prove if (old self).is_consistent() {
    every danger in queue {
      every name: Name {
        if danger.need is :safety
            and @is_waiting(danger.id)
            and @call_of(name) is some(id)
            and not @is_safety_call(id) {
          (old self).call_of(name) == some(id)
            and (@suggestion_for(name) is none or @is_safety_call(@suggestion_for(name)))
        }
      }
    }
  }
}

// Whether `waiting` has just those of the queue's calls that are waiting.
spec fn State.lists_waiting(self, waiting: [Ticket], queue: [Ticket]) -> Bool {
  (every ticket in waiting { queue.has(ticket) and @is_waiting(ticket.id) })
    and every ticket in queue {
      if @is_waiting(ticket.id) { waiting.has(ticket) }
    }
}

// Whether `free` has just the technicians who are free, with their skills.
spec fn State.lists_free(self, free: [Candidate]) -> Bool {
  (every each in free { @is_free(each.name) and each.skills == @skills_of(each.name) })
    and every name: Name {
      if @is_free(name) {
        any each in free { each.name == name }
      }
    }
}

// Whether these are open calls, with no call twice.
spec fn State.has_calls_for(self, queue: [Ticket]) -> Bool {
  triage.has_no_repeats(queue) and every ticket in queue {
    @calls.row(ticket.id) is some(call) and ticket.need == call.need
  }
}

// Returns the calls that are still waiting.
fn State.connect_calls(edit self, queue: [Ticket], now: Moment) -> List<Ticket> {
  proved require @has_calls_for(queue)
  claim if has_no_gaps(old @entries) { has_no_gaps(@entries) }
  claim identical(self, State {
    ..old self,
    duties: @duties,
    entries: @entries,
    first_choices: @first_choices,
  })

  claim @only_adds_entries(old self)
  claim if (old self).answers_are_due_soon(now) { @answers_are_due_soon(now) }
  claim @lists_waiting(result, queue)
  claim @only_connects_since(old self)
  claim if (old self).no_call_is_shared() { @no_call_is_shared() }
  claim @took_calls_in_order(old self, queue)
  claim every name: Name {
    every ticket in queue { not (@is_free(name) and @could_take(name, ticket.id)) }
  }

  var waiting =
    queue.filter(ticket => @technician_on(ticket.id) is none and not @holds.has(ticket.id))
  var free = @free_technicians()
  while dispatch.next_match(waiting, free, id => @first_choices.get(id)) is some(found) {
    invariant @lists_waiting(waiting, queue)
    invariant @lists_free(free)
    invariant @only_connects_since(old self)
    invariant @took_calls_in_order(old self, queue)

    @connect(found.technician.name, found.ticket.id, now)
    waiting.retain(ticket => ticket.id != found.ticket.id)
    free.retain(each => each.name != found.technician.name)
  }

  waiting
}

fn State.suggest_calls(edit self, queue: [Ticket], waiting: [Ticket]) {
  proved require @has_calls_for(queue), @lists_waiting(waiting, queue)
  claim identical(self, State { ..old self, duties: @duties })
  claim @all_stand_as_before(old self)
  claim @all_are_well_advised(queue)
  claim every name: Name { @deadline_for(name) == (old self).deadline_for(name) }

  for done, current in queue {
    invariant @all_stand_as_before(old self)
    invariant every name: Name {
      every i in 0..done {
        if @call_of(name) == some(queue[i].id) { @is_well_advised(name, queue[i], queue) }
      }
    }

    technician = @technician_on(current.id) else continue
    job = @job_of(technician) else panic("the technician has a call")
    worse = dispatch.worse_call(waiting, @skills_of(technician), job.declined, current)

    // Writing the same row again would cost a sync in every round.
    if job.suggestion != worse?.id {
      @duties.put(technician, :busy(Job { ..job, suggestion: worse?.id }))
    }
  }
}

fn State.free_technicians(self) -> List<Candidate> {
  claim @lists_free(result)

  @duties.all().to_list().filter_map(((name, duty)) => match duty {
    :free(since) => some(Candidate { name, skills: @skills_of(name), free_since: since })
    :busy(_) => none
  })
}
