// What was said and done on each call. A conversation belongs to its call and not to the people on
// it, and is only ever added to, so an interruption can't lose any of it.
part of state

const max_entries = 2000  // A conversation this long is full.
const closed_calls_kept = 1000
pub const max_message_size = 1000

pub type Message = Text where 1 <= it.size <= max_message_size

pub type Event =
  | called(station: Name?, need: Need)
  | said(Message)
  | joined
  | left(Interruption)
  | canceled
  | closed
  | passed(skill: Name)
  | held(HoldTime)
  | resumed
  | hold_expired
  | declined

// Why a technician left a call before it was done.
pub type Interruption = switched | away | disconnected | silent | unqualified | passed | held

pub data Entry { at: Moment, who: Name, event: Event }

// A conversation's entries are numbered from 0.
pub type EntryKey = (CallId, Int)

// ## Adding to a conversation

// What a message came with.
type Occasion =
  | logged_call  // a CALL or a SAFETY that has just been logged as `called`
  | answer       // a technician's first SAY since they were given the call
  | closing      // a DONE
  | other

// This decides all that a full conversation still takes.
fn State.has_room_for(self, id: CallId, who: Name, event: Event, occasion: Occasion) -> Bool {
  match event {
    :said(_) => occasion is :logged_call | :answer | :closing or not @is_full(id)

    // It takes each caller's coming and going once, so that they can't pad it out.
    :called(_, _) | :canceled => not @is_full(id) or not @has_logged(id, who, event)
    :joined | :left(_) | :passed(_) | :declined | :closed => true
    :held(_) | :resumed | :hold_expired => true
  }
}

fn State.is_full(self, id: CallId) -> Bool { @entries.count_under(id) >= max_entries }

// Every entry is added here. Returns whether there was room for it.
fn State.try_to_log(
  edit self,
  id: CallId,
  who: Name,
  take event: Event,
  occasion: Occasion,
  now: Moment,
) -> Bool {
  claim identical(self, State { ..old self, entries: @entries })
  claim if @calls.row(id) is not none { @only_adds_entries(old self) }
  claim if has_no_gaps(old @entries) { has_no_gaps(@entries) }

  if not @has_room_for(id, who, event, occasion) { return false }
  @entries.insert((id, @entries.count_under(id)), Entry { at: now, who, event })
  true
}

// Logs something that has happened to a call. If there's no room for the entry, it still happens.
fn State.log_event(edit self, id: CallId, who: Name, take event: Event, now: Moment) {
  _ = @try_to_log(id, who, event, :other, now)
}

// Logs the message that came with a command, if one did. If there's no room for it, the whole
// command is refused.
fn State.log_message(
  edit self,
  id: CallId,
  who: Name,
  message: Message?,
  occasion: Occasion,
  now: Moment,
) {
  claim identical(self, State { ..old self, entries: @entries })
  claim if @calls.row(id) is not none { @only_adds_entries(old self) }
  claim if has_no_gaps(old @entries) { has_no_gaps(@entries) }
  claim if fails {
    message is not none and occasion is :other and @entries.count_in(:under(id)) >= max_entries
  }

  text = message else return
  if not @try_to_log(id, who, :said(text), occasion, now) { fail Refusal.too_much_talk }
}

pub fn State.say(edit self, person: Person, id: CallId, message: Message, now: Moment) {
  claim if succeeds { @is_ready_to_settle(old self, now) }

  // Just those who are on an open call may speak on it, and they're heard while there's room.
  spec is_on_the_call = (old @calls).row(id) is some(call)
    and (call.callers.has(person.name)
      or person.role is :supervisor
      or (old self).call_of(person.name) == some(id))
  spec size = (old @entries).count_in(:under(id))
  claim if is_on_the_call and size < max_entries { succeeds }
  claim if succeeds {
    is_on_the_call
      and @entry(id, size) == some(Entry { at: now, who: person.name, event: :said(message) })
  }

  if not (@call(id).callers.has(person.name) or @is_in_charge(person, id)) {
    fail Refusal.not_yours
  }

  occasion: Occasion = if @note_answer(person.name, id) { :answer } else { :other }
  @log_message(id, person.name, message, occasion, now)
}

// ## Reading a conversation

pub spec fn State.entry(self, id: CallId, number: Int) -> Entry? {
  if 0 <= number <= Int.max_value() { @entries.row((id, number)) } else { none }
}

// Returns up to `limit` entries, from the one with this number on.
pub fn State.entries_from(self, id: CallId, first: Size, limit: Int) -> List<Entry> {
  claim every i, entry in result { @entry(id, first + i) == some(entry) }
  claim result.size >= limit or @entry(id, first + result.size) is none

  var found = List<Entry>()
  while found.size < limit and @entries.get((id, first + found.size)) is some(entry) {
    found.push(entry)
  }

  found
}

pub fn State.has_conversation(self, id: CallId) -> Bool { @entries.has((id, 0)) }

spec fn State.has_event(self, id: CallId, who: Name, event: Event) -> Bool {
  any key: EntryKey {
    key.0 == id and @entries.row(key) is some(entry) and entry.who == who and entry.event == event
  }
}

// Calling for one skill is the same as calling for another, since the call may have been passed.
fn is_repeat_of(event: Event, earlier: Event) -> Bool {
  event == earlier or (event is :called(_, :skill(_)) and earlier is :called(_, :skill(_)))
}

fn State.has_logged(self, id: CallId, who: Name, event: Event) -> Bool {
  claim if result and event is not :called(_, :skill(_)) { @has_event(id, who, event) }

  @entries.all()
    .under(id)
    .any(row => row.read(it => it.who == who and is_repeat_of(event, it.event)))
}

// ## Closed calls

// The calls that have closed since `calls_closed` was this, if they're still kept, and that the
// person would have heard as a caller or a supervisor.
pub fn State.closed_calls_concerning(self, person: Person, calls_closed: Int) -> List<CallId> {
  @closed.all().after(calls_closed).values().filter(id => {
    call = @closed_as.get(id) else panic("a connection only asks about calls of this run")
    call.callers.has(person.name) or (person.role is :supervisor and call.is_supervised())
  })
}

// Keeps the conversation of a call that has just closed, and forgets the oldest to make room.
fn State.archive(edit self, id: CallId) {
  claim if has_no_gaps(old @entries) { has_no_gaps(@entries) }
  claim identical(self, State {
    ..old self,
    entries: @entries,
    closed: @closed,
    closed_as: @closed_as,
    calls_closed: @calls_closed,
  })

  claim if (old self).ids_are_used_once() and @calls.row(id) is none and Int(id) <= @calls_placed {
    @ids_are_used_once() and @keeps_conversations(old self)
  }

  @calls_closed += 1
  @closed.insert(@calls_closed, id)

  turn = @calls_closed - closed_calls_kept
  oldest = @closed.get(turn) else return
  @closed.remove(turn)
  @closed_as.remove(oldest)
  forget(edit @entries, oldest)
}

fn forget(edit entries: store.Table<EntryKey, Entry>, id: CallId) {
  claim every key: EntryKey {
    entries.row(key) == if key.0 == id { none } else { (old entries).row(key) }
  }

  claim if has_no_gaps(old entries) { has_no_gaps(entries) }

  keys = entries.all().under(id).keys()
  for done, key in keys {
    invariant every i in 0..done { entries.row(keys[i]) is none }
    invariant every other: EntryKey {
      other.0 == id or entries.row(other) == (old entries).row(other)
    }

    invariant every other: EntryKey {
      (old entries).row(other) is not none or entries.row(other) is none
    }

    invariant every other: CallId {
      other == id or entries.count_in(:under(other)) == (old entries).count_in(:under(other))
    }

    entries.remove(key)
  }

  prove entries.count_in(:under(id)) == 0
}
