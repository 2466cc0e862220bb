// Parses a line into a request. README.md lists the commands.
//
// There are two styles of reading. The readers here are strict, since a wrong guess could misdirect
// a technician, and whoever is refused can try again. Someone in danger may not be able to, so
// safety_reader.stet takes a SAFETY however it's typed.
part safety_reader

import time
import unicode
import ./bins { Pace, Parts }
import ./line { BinDescription, Line, Side, Station }
import ./names { Name }
import ./refusal { Refusal }
import ./state { HoldTime, max_message_size, max_skills, Message }
import ./triage { CallId }

pub type Request = query(Query) | command(Command) | follow(CallId) | quit

pub type Query = crew | queue | forecast(ahead: Duration)

pub type Command =
  | qualify(technician: Name, skills: List<Name>)
  | describe(Line)
  | count(station: Name, counts: Counts)
  | call(station: Name, skill: Name, counts: Counts, message: Message?)
  | safety(Report)
  | say(CallId, Message)
  | ready
  | away
  | switch(CallId)
  | decline(CallId, Message?)
  | cancel(CallId)
  | done(CallId, Message?)
  | pass(CallId, skill: Name, message: Message?)
  | hold(CallId, HoldTime, Message?)
  | resume(CallId)

pub type Counts = List<(Side, Parts)>

pub fn parse(text: Str) -> Request {
  if read_safety(text) is some(report) { return :command(:safety(report)) }

  var words = Words { rest: text }
  request: Request = match words.next().upper_ascii() {
    "QUALIFY" => :command(:qualify(words.name(), parse_skills(edit words)))
    "LINE" => :command(:describe(parse_line(edit words)))
    "COUNT" => :command(:count(words.name(), parse_counts(edit words)))
    "CALL" =>
      :command(:call(words.name(), words.skill(), parse_counts(edit words), words.message()))
    "SAY" => :command(:say(words.call_id(), words.message() else fail Refusal.bad_message))
    "CANCEL" => :command(:cancel(words.call_id()))
    "DONE" => :command(:done(words.call_id(), words.message()))
    "PASS" => :command(:pass(words.call_id(), words.skill(), words.message()))
    "HOLD" => :command(:hold(words.call_id(), parse_hold_time(words.next()), words.message()))
    "RESUME" => :command(:resume(words.call_id()))
    "READY" => :command(:ready)
    "AWAY" => :command(:away)
    "SWITCH" => :command(:switch(words.call_id()))
    "DECLINE" => :command(:decline(words.call_id(), words.message()))
    "FOLLOW" => :follow(words.call_id())
    "QUEUE" => :query(:queue)
    "FORECAST" => :query(:forecast(if words.is_empty() { 0s } else { parse_time(words.next()) }))
    "CREW" => :query(:crew)
    "QUIT" => :quit
    else => fail Refusal.unknown_command
  }

  if not words.is_empty() { fail Refusal.bad_arguments }
  request
}

fn parse_skills(edit words: Words) -> List<Name> {
  var skills = List<Name>()
  while not words.is_empty() {
    _ = skills.push_unique(words.skill())
    if skills.size > max_skills { fail Refusal.too_many_skills }
  }

  skills
}

// Reads stations and the bins between them, as in "saw 20s 6/10 press 1m".
fn parse_line(edit words: Words) -> Line {
  var stations = List<Station>(), between = List<BinDescription>()
  loop {
    stations.push(Station { name: words.name(), pace: parse_pace(words.next()) })
    if words.is_empty() { return line.describe(stations, between) }

    bin = words.next()
    (count, some(capacity)) = bin.cut('/') else fail Refusal.bad_count
    between.push(BinDescription { count: parse_parts(count), capacity: parse_parts(capacity) })
  }
}

// Reads any counts that come next, as in "in=12 out=3".
fn parse_counts(edit words: Words) -> Counts {
  var counts: Counts = []
  loop {
    (label, some(count)) = words.peek().cut('=') else return counts
    side: Side = match label.lower_ascii() {
      "in" => :input
      "out" => :output
      else => return counts
    }

    counts.push((side, parse_parts(count)))
    _ = words.next()
  }
}

fn parse_parts(word: Str) -> Parts {
  number = word.parse_digits(10) else fail Refusal.bad_count
  Parts.of(number) else fail Refusal.bad_count
}

fn parse_time(word: Str) -> Duration {
  duration = time.parse_duration(word) else fail Refusal.bad_time
  if duration < 0s { fail Refusal.bad_time }
  duration
}

fn parse_hold_time(word: Str) -> HoldTime {
  HoldTime.of(parse_time(word)) else fail Refusal.bad_time
}

fn parse_pace(word: Str) -> Pace {
  duration = parse_time(word)
  if duration != duration.round_down(1ms) { fail Refusal.bad_pace }
  Pace.of(duration.ms()) else fail Refusal.bad_pace
}

// The part of a line that hasn't been parsed yet.
type Words { rest: Str }

fn Words.is_empty(self) -> Bool { @rest.is_blank() }

fn Words.peek(self) -> Str { @rest.trim_start().cut(' ').0 }

fn Words.next(edit self) -> Text {
  if @is_empty() { fail Refusal.bad_arguments }
  (word, rest) = @rest.trim_start().cut(' ')
  @rest = rest else ""
  word
}

fn Words.name(edit self) -> Name { Name.of(@next()) else fail Refusal.bad_name }

// If "safety" could be a skill, a call for it would look like a safety call without being one.
fn Words.skill(edit self) -> Name {
  name = @name()
  if name == "safety" { fail Refusal.not_a_skill }
  name
}

fn Words.call_id(edit self) -> CallId { CallId(@next().parse_digits(10) else fail Refusal.no_call) }

// Takes the rest of the line, if there is any.
fn Words.message(edit self) -> Message? {
  text = printable(@rest)
  @rest = ""
  if text.is_empty() { return none }
  some(Message.of(text) else fail Refusal.bad_message)
}

// A control character becomes a space, since it could make a message pass for someone else's, and
// refusing it could hold up a safety call.
fn printable(text: Str) -> Text {
  var kept = ""
  for char in text.chars {
    kept.push_char(if char.is_unsafe_to_print() { ' ' } else { char })
  }

  kept.trim()
}
