// The lines that a client is sent without asking. A Feed remembers how much of the State its client
// has seen, so a slow client needs no outbox and misses nothing that's said.
import time
import ./queries
import ./staff { Person }
import ./state { Entry, State }
import ./triage { CallId, place_word }

// A long conversation is sent this many entries at a time.
const batch_size = 100

pub type Notice =
  | entry(CallId, Entry)
  | duty(is_on: Bool)
  | connected(CallId)
  | released(CallId)
  | suggested(CallId)
  | withdrawn(CallId)

// A call that the client asked to follow is followed until it closes. Any other is followed for as
// long as it concerns them.
data Cursor { next: Size = 0, was_asked_for: Bool = false }

pub type Feed {
  pub readonly person: Person,
  following: Map<CallId, Cursor> = Map(),
  calls_closed: Int? = none,  // how many had when it last looked

  // What a technician was last told.
  is_on_duty: Bool = false,
  call: CallId? = none,
  joined: Int? = none,  // as in the Job
  suggestion: CallId? = none,
  times_declined: Int? = none,  // as in the Job
}

pub fn Feed.new(person: Person) -> Feed { Feed { person } }

// Sends a conversation from its start, even if the client has seen it.
pub fn Feed.replay(edit self, id: CallId) { @following[id] = Cursor { was_asked_for: true } }

pub fn Feed.follow(edit self, id: CallId) { _ = @following.get_or_insert(id, Cursor {}) }

// How many of a call's entries count as seen.
spec fn Feed.seen(self, id: CallId) -> Int { @following.get(id)?.next else 0 }

// Whether the notices have each of a call's entries, from number `first` up to `end`.
spec fn carries(notices: [Notice], state: State, id: CallId, first: Int, end: Int) -> Bool {
  every number in first..end {
    state.entry(id, number) is some(entry) and notices.has(:entry(id, entry))
  }
}

// Returns what the client should be sent next, and counts it as seen.
pub fn Feed.advance(edit self, state: State) -> List<Notice> {
  // A technician is told of each new turn on a call, and sent its conversation from the start. No
  // entry counts as seen without being sent, and they're only sent nothing when there's no next
  // entry.
  claim @person == old @person and @call == state.call_of(@person.name)
  claim @joined == state.job_of(@person.name)?.joined
  claim if @call is some(id) {
    if old @call == some(id) and old @joined == @joined {
      carries(result, state, id, (old self).seen(id), @seen(id))
    } else {
      result.has(:connected(id)) and carries(result, state, id, 0, @seen(id))
    }
  }

  claim if @call is some(id) and result.is_empty() { state.entry(id, @seen(id)) is none }

  var notices = List<Notice>()
  @report_duty(state, edit notices)

  concerns = @follow_concerns(state)
  @report_entries(state, concerns, edit notices)
  @report_suggestion(state, edit notices)
  notices
}

// Returns the open calls that concern the client.
fn Feed.follow_concerns(edit self, state: State) -> Set<CallId> {
  claim @person == old @person and @call == old @call and @joined == old @joined
  claim every id: CallId { @seen(id) == (old self).seen(id) }
  claim if state.call_of(@person.name) is some(own) { result.has(own) and @following.has(own) }

  concerns = state.calls_concerning(@person)
  for id in concerns { @follow(id) }

  // A call may have come and gone since a slow client last looked.
  if @calls_closed is some(earlier) {
    for id in state.closed_calls_concerning(@person, earlier) { @follow(id) }
  }

  @calls_closed = state.calls_closed
  concerns
}

fn Feed.report_entries(edit self, state: State, concerns: Set<CallId>, edit notices: List<Notice>) {
  claim @person == old @person and @call == old @call and @joined == old @joined
  claim (old notices).is_prefix_of(notices)
  claim if @call is some(own) and concerns.has(own) and (old @following).has(own) {
    carries(notices, state, own, (old self).seen(own), @seen(own))
      and if notices.is_empty() { state.entry(own, @seen(own)) is none }
  }

  ids = @following.keys()
  for done, id in ids {
    invariant if @call is some(own) and concerns.has(own) and (old @following).has(own) {
      @following.has(own)
        and carries(notices, state, own, (old self).seen(own), @seen(own))
        and if notices.is_empty() and ids[..done].has(own) { state.entry(own, @seen(own)) is none }
    }

    is_caught_up = @catch_up(state, id, edit notices)
    is_wanted = concerns.has(id) or (@following[id].was_asked_for and state.calls.has(id))
    if is_caught_up and not is_wanted { _ = @following.swap_remove(id) }
  }
}

fn Feed.report_duty(edit self, state: State, edit notices: List<Notice>) {
  claim @person == old @person and @call == state.call_of(@person.name)
  claim @joined == state.job_of(@person.name)?.joined
  claim if @call is some(id) {
    if old @call == some(id) and old @joined == @joined {
      @seen(id) == (old self).seen(id)
    } else {
      @seen(id) == 0 and notices.has(:connected(id))
    }
  }

  is_on_duty = state.duties.has(@person.name)
  job = state.job_of(@person.name)
  has_changed = job?.call != @call or job?.joined != @joined

  if @call is some(id) and has_changed {
    @suggestion = none  // A suggestion ends with the call that it would have interrupted.
    _ = @catch_up(state, id, edit notices)  // Its last entries say why it ended.
    notices.push(:released(id))
  }

  if is_on_duty != @is_on_duty { notices.push(:duty(is_on_duty)) }
  if job?.call is some(id) and has_changed {
    notices.push(:connected(id))
    @following.get_or_insert(id, Cursor {}).next = 0  // Whoever takes a call gets all of it.
  }

  @is_on_duty = is_on_duty
  @call = job?.call
  @joined = job?.joined
}

fn Feed.report_suggestion(edit self, state: State, edit notices: List<Notice>) {
  claim (old notices).is_prefix_of(notices)

  // A call may have been declined and suggested again since the client last looked.
  job = state.job_of(@person.name)
  if job?.suggestion == @suggestion and job?.times_declined == @times_declined { return }

  if @suggestion is some(id) { notices.push(:withdrawn(id)) }
  if job?.suggestion is some(id) { notices.push(:suggested(id)) }
  @suggestion = job?.suggestion
  @times_declined = job?.times_declined
}

// Adds as many of a call's new entries as the batch has room for. Returns whether that was all.
fn Feed.catch_up(edit self, state: State, id: CallId, edit notices: List<Notice>) -> Bool {
  claim identical(self, Feed { ..old self, following: @following })
  claim every other: CallId {
    @following.has(other) == (old @following).has(other)
      and (other == id or @seen(other) == (old self).seen(other))
  }

  claim (old notices).is_prefix_of(notices)
  claim carries(notices, state, id, (old self).seen(id), @seen(id))
  claim if notices.is_empty() and @following.has(id) { state.entry(id, @seen(id)) is none }

  room = batch_size - notices.size
  if room <= 0 { return false }

  edit cursor = @following.get(id) else return true
  entries = state.entries_from(id, cursor.next, room)
  cursor.next += entries.size
  for entry in entries { notices.push(:entry(id, entry)) }

  entries.size < room
}

pub fn Feed.has_news(self, state: State) -> Bool {
  var ahead = copy self
  not ahead.advance(state).is_empty()
}

// `state` has to be the one that the notices came from.
pub fn render(notices: [Notice], state: State, now: Moment) -> Text {
  notices.map(notice => "{notice_text(notice, state, now)}\n").join("")
}

fn notice_text(notice: Notice, state: State, now: Moment) -> Text {
  match notice {
    :entry(id, entry) => "LOG {id} {time.format(entry.at)} {entry.who} {event_text(entry.event)}"
    :duty(is_on) => if is_on { "DUTY on" } else { "DUTY off" }
    :connected(id) => "CONNECTED {queries.ticket_text(state.ticket(id, now))}"
    :released(id) => "RELEASED {id}"
    :suggested(id) => "SUGGEST {queries.ticket_text(state.ticket(id, now))}"
    :withdrawn(id) => "WITHDRAWN {id}"
  }
}

fn event_text(event: state.Event) -> Text {
  match event {
    :called(station, need) => "called {place_word(station)} {need.word()}"
    :said(message) => "said {message}"
    :joined => "joined"
    :left(why) => "left {why.name}"
    :passed(skill) => "passed {skill}"
    :held(length) => "held {queries.seconds(length.ms())}"
    :resumed => "resumed"
    :hold_expired => "hold_expired"
    :declined => "declined"
    :canceled => "canceled"
    :closed => "closed"
  }
}
