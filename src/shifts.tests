// Random shifts, which check NOTES.md's rules after every step. The replies, the bins and the queue
// have to be the model's, and what people know comes only from the lines that they're sent.
import ./harness { factory, Factory }
import ./model { Machine, Model, Store, Tempo, tick, Trade, Where }
import ./names { Name }
import ./screen { Screen }

type Who = tess | tom | tad
type Speaker = sue | olga
type Small = Int where 0 <= it <= 8
type Ticks = Int where 0 <= it <= 16

// A connection. Olga sends nothing on her second.
table Listener | person: Str {
  tess         | "tess"
  tom          | "tom"
  tad          | "tad"
  sue          | "sue"
  olga         | "olga"
  olga_too     | "olga"
}

// The station before a bin, and that bin.
data Stage { tempo: Tempo, count: Small, room: Small }

// A line of the four stations, which begins with any of them and may leave one out.
data Layout { stages: [Stage; 4], first: Where, left_out: Where? }

type Step =
  | call(Where, Trade)
  | call_with_count(Where, Trade, Count)
  | technician_calls(Who, Where, Trade)
  | cry(Who?)  // a bare SAFETY, from Olga or a technician
  | count(Where, Count)
  | describe(Layout)
  | say(Speaker, Small)
  | ramble(Small)  // more than a feed sends at once
  | answer(Who)
  | follow(Who, Small)
  | stall(Listener)  // Their connection is slow, so their feed waits.
  | unstall(Listener)
  | cancel(Small)  // by each of its callers
  | ready(Who)
  | away(Who)
  | disconnect(Who)
  | done(Who)
  | switch(Who)
  | decline(Who)
  | decline_and_stall(Who)
  | pass(Mover, Trade)
  | hold(Mover, Ticks)
  | resume(Small)
  | retrain(Who, Trade)
  | wait(Ticks)

// Who passes or holds which call.
type Mover = technician(Who) | sue(call: Small)

data Count { is_input: Bool, parts: Small }

fn Count.word(self) -> Text { "{if @is_input { "in" } else { "out" }}={@parts}" }

type Shift {
  relay: Factory,
  model: Model,
  skills: Map<Text, List<Trade>>,
  said: Map<Int, List<Text>> = Map(),
  screens: Map<Text, Screen>,
  stalled: Set<Text> = Set(),
  owed: Set<(Text, Int)> = Set(),         // who has to hear all of which call
  knows_the_job: Map<Int, Text> = Map(),  // whom a hold released, until the call is given out
  declined: Set<(Text, Int)> = Set(),     // whose decline of which call still stands
  may_be_hurt: Set<Text> = Set(),         // who has reported a danger, and hasn't sent READY since
}

fn Shift.new() -> Shift {
  var relay = factory()
  for name in ["tess", "tom"] { relay.run(name, "READY") }

  var skills = Map<Text, List<Trade>>()
  skills["tess"] = [:electrical, :mechanical]
  skills["tom"] = [:mechanical]

  screens = Map.of(Listener.all, each => (Text(each.name), Screen(each.person)))
  var shift = Shift { relay, model: Model(), skills, screens }
  for each in Listener.all { shift.unstall(each.name) }

  shift
}

// ## Taking a step

fn Shift.take_step(edit self, step: Step) {
  match step {
    :call(place, trade) => _ = @call("olga", place, trade, none)
    :call_with_count(place, trade, count) =>
      _ = @call("olga", place, trade, if trade is :safety { none } else { count })
    :technician_calls(who, place, trade) => @technician_calls(who, place, trade)
    :cry(none) => _ = @call("olga", none, :safety, none)
    :cry(some(who)) => @technician_calls(who, none, :safety)
    :count(place, count) => {
      refusal = @model.count(place, count.is_input, count.parts)
      @expect_reply("olga", "COUNT {place.name} {count.word()}", refusal)
    }
    :describe(layout) => @describe(layout)
    :say(speaker, id) => @say(speaker.name, id)
    :ramble(id) => for _ in 0..110 { @say("olga", id) }
    :answer(who) => if @look(who).call is some(id) {
      @say(who.name, id)
      @screens[who.name].answered()
    }
    :follow(who, id) => if 1 <= id <= @model.calls_placed {
      @screens[who.name].follow(id)
      _ = @owed.add((who.name, id))
    }
    :stall(listener) => _ = @stalled.add(listener.name)
    :unstall(listener) => @unstall(listener.name)
    :cancel(id) => {
      if @model.is_open(id) { _ = @owed.swap_remove(("olga_too", id)) }
      callers = @model.callers_of(id)
      for name in callers { @expect_reply(name, "CANCEL {id}", none) }
      if callers.is_empty() { @expect_reply("olga", "CANCEL {id}", "no_call") }
      @model.close(id)
    }
    :ready(who) => {
      @relay.run(who.name, "READY")
      _ = @may_be_hurt.swap_remove(who.name)
    }
    :away(who) => @relay.run(who.name, "AWAY")
    :disconnect(who) => {
      @relay.wait(0s, [Name(who.name)])
      @screens[who.name] = Screen(who.name)
      @owed.retain(((name, _)) => name != who.name)
    }
    :done(who) => if @look(who).call is some(id) {
      @expect_reply(who.name, "DONE {id}", none)
      @model.close(id)
      expect @look(who).is_on_duty != @may_be_hurt.has(who.name)
    }
    :switch(who) => if @look(who).suggestion is some(id) { @relay.run(who.name, "SWITCH {id}") }
    :decline(who) => @decline(who)
    :decline_and_stall(who) => {
      @decline(who)
      _ = @stalled.add(who.name)
    }
    :pass(mover, trade) => if @sender_and_call(mover) is some((name, id)) {
      refusal = @model.pass(id, trade, @skills.any((_, trades) => trades.has(trade)))
      @expect_reply(name, "PASS {id} {trade.name} over to you", refusal)
      if refusal is none { @said.get_or_insert(id, []).push("{name}: over to you") }
    }
    :hold(mover, ticks) => if @sender_and_call(mover) is some((name, id)) { @hold(name, id, ticks) }
    :resume(id) => @expect_reply("olga", "RESUME {id}", @model.resume(id))
    :retrain(who, trade) => {
      refusal: Text? = if trade is :safety { "not_a_skill" } else { none }
      @expect_reply("sue", "QUALIFY {who.name} {trade.name}", refusal)
      if refusal is none { @skills[who.name] = [trade] }
    }
    :wait(ticks) => {
      @relay.wait(tick * ticks)
      @model.wait(ticks)
    }
  }
}

fn Shift.unstall(edit self, name: Str) {
  _ = @stalled.swap_remove(name)
  for ticket in @screens[name].read(@relay) { expect @model.queue().has(ticket) }
}

// A technician reads their screen before they act on it.
fn Shift.look(edit self, who: Who) -> Screen {
  @unstall(who.name)
  @screens[who.name]
}

// Returns none for a technician who has no call.
fn Shift.sender_and_call(edit self, mover: Mover) -> (Text, Int)? {
  match mover {
    :technician(who) => (Text(who.name), try @look(who).call)
    :sue(id) => ("sue", id)
  }
}

fn Shift.expect_reply(edit self, name: Str, request: Str, refusal: Text?) {
  expect @relay.send(name, request) == if refusal is some(word) { "ERR {word}" } else { "OK" }
}

// Returns the call's number, unless it was refused.
fn Shift.call(edit self, name: Str, named: Where?, trade: Trade, count: Count?) -> Int? {
  word = named?.name else ""
  request = if trade is :safety {
    "SAFETY {word}"
  } else {
    "CALL {word} {trade.name} {count.map(each => each.word()) else ""}"
  }

  var next = copy @model
  place = if named is some(it) and next.position_of(it) is not none { named } else { none }
  if trade is not :safety {
    station = place else return @refused_call(name, request, "no_station")
    if count is some(it) and next.count(station, it.is_input, it.parts) is some(refusal) {
      return @refused_call(name, request, refusal)
    }
  }

  id = next.call(name, place, trade)
  is_answerable = trade is :safety or @skills.any((_, trades) => trades.has(trade))
  if not is_answerable and not @model.is_open(id) {
    return @refused_call(name, request, "no_skill")
  }

  expect @relay.send(name, request) == "OK {id}"
  @model = next
  if trade is :safety { @declined.retain(((_, call)) => call != id) }
  if place is none and named is not none { @said.get_or_insert(id, []).push("{name}: {word}") }
  @screens[name].placed(id)
  for each in Listener.all {
    if each.person == name or (each is :sue and trade is :safety) { _ = @owed.add((each.name, id)) }
  }

  id
}

fn Shift.refused_call(edit self, name: Str, request: Str, word: Str) -> Int? {
  @expect_reply(name, request, word)
  none
}

fn Shift.technician_calls(edit self, who: Who, place: Where?, trade: Trade) {
  before = @look(who)
  heard = @model.calls.map(call => call.id).filter(id => {
    before.call == some(id) or @owed.has((who.name, id)) or @model.callers_of(id).has(who.name)
  })

  placed = @call(who.name, place, trade, none)
  if placed is some(id) and not heard.has(id) { @screens[who.name].forget(id) }
  if @model.is_danger(placed) { _ = @may_be_hurt.add(who.name) }

  after = @look(who)
  is_needed_elsewhere = @model.is_danger(before.call) and before.call != placed
  if @model.is_danger(placed) and not is_needed_elsewhere {
    expect not after.is_on_duty and after.call is none
  } else {
    expect after.is_on_duty == before.is_on_duty
    if before.call is not none { expect after.call == before.call }
  }
}

fn Shift.hold(edit self, name: Str, id: Int, ticks: Int) {
  released = @rows().first_where(row => row.id == id)?.technician
  refusal = @model.hold(id, ticks)
  @expect_reply(name, "HOLD {id} {tick * ticks} part on order", refusal)
  if refusal is not none { return }

  @said.get_or_insert(id, []).push("{name}: part on order")
  _ = @owed.add(("sue", id))
  if released is some(technician) { @knows_the_job[id] = technician }
}

fn Shift.decline(edit self, who: Who) {
  id = @look(who).suggestion else return @expect_reply(who.name, "DECLINE 1", "not_suggested")
  queue = @relay.list("QUEUE")
  @expect_reply(who.name, "DECLINE {id} nearly done", none)
  expect @relay.list("QUEUE") == queue

  @said.get_or_insert(id, []).push("{who.name}: nearly done")
  _ = @declined.add((who.name, id))
  @screens[who.name].declined()
}

fn Shift.describe(edit self, layout: Layout) {
  var next = Model { ..@model, machines: [], stores: [] }
  for i, stage in layout.stages {
    place = Where.all[(Int(layout.first) + i) % 4]
    if layout.left_out == some(place) { continue }
    next.machines.push(Machine { place, tempo: stage.tempo })
    next.stores.push(Store { sixths: 6 * stage.count, capacity: stage.count + stage.room })
  }

  _ = next.stores.pop()  // The last station has no bin after it.
  is_in_use = @model.calls.any(call => call.place is not none and call.place == layout.left_out)
  @expect_reply("sue", "LINE {next.description()}", if is_in_use { "station_in_use" } else { none })
  if not is_in_use { @model = next }
}

fn Shift.say(edit self, name: Str, id: Int) {
  text = "line {@said.get(id)?.size else 0}"
  request = "SAY {id} {text}"
  if not @model.is_open(id) { return @expect_reply(name, request, "no_call") }
  if name == "olga" and not @model.callers_of(id).has(name) {
    return @expect_reply(name, request, "not_yours")
  }

  @expect_reply(name, request, none)
  @said.get_or_insert(id, []).push("{name}: {text}")
}

// ## Checking the rules

// A line of QUEUE.
data Row { id: Int, need: Text, seconds: Int?, technician: Text?, is_waiting: Bool }

// Returns the queue, once it has been checked against the model's.
fn Shift.rows(edit self) -> List<Row> {
  lines = @relay.list("QUEUE")
  expect lines.map(line => line.words().list()[..4].join(" ")) == @model.queue()

  lines.map(line => {
    words = line.words().list()
    id = words[0].to_int() else panic("no id")
    if @model.hold_on(id) is some(hold) {
      expect words[4..].join(" ") == hold
    } else {
      expect words[4] is "waiting" | "with"
    }

    Row {
      id,
      need: words[2],
      seconds: words[3].trim_suffix("s").to_int(),
      technician: if words[4] == "with" { copy words[5] } else { none },
      is_waiting: words[4] == "waiting",
    }
  })
}

fn is_worse(a: Row, b: Row) -> Bool {
  if a.need == "safety" or b.need == "safety" { return b.need != "safety" }
  (a.seconds else panic("no time")) < (b.seconds else panic("no time"))
}

fn is_ahead(a: Row, b: Row) -> Bool { is_worse(a, b) or (not is_worse(b, a) and a.id < b.id) }

// Whether the technician has been on one call all through a step. A pass releases them.
fn has_kept_call(name: Str, before: [Row], after: [Row]) -> Bool {
  current = after.first_where(row => row.technician == some(name)) else return false
  before.any(row => {
    row.id == current.id and row.need == current.need and row.technician == some(name)
  })
}

fn Shift.check_technician(self, crew_line: Str, before: [Row], after: [Row]) {
  words = crew_line.words().list()
  name = words[0]
  trades = (@skills.get(name) else []).map(trade => copy trade.name)
  expect (words.get(2) else "") == trades.join(",")

  // Someone who may be hurt is given no new call, and isn't free for one.
  if @may_be_hurt.has(name) {
    expect words[1] == "away" or has_kept_call(name, before, after)
  }

  skills = trades + ["safety"]
  could_take = after.filter(row => row.is_waiting and skills.has(row.need))
  if words[1] == "free" {
    expect could_take.is_empty()

    // They haven't been passed over for a job that they know.
    for row in after.filter(row => row.technician is not none and skills.has(row.need)) {
      expect @knows_the_job.get(row.id) != some(name)
    }
  }

  theirs = after.filter(row => row.technician == some(name))
  expect theirs.size == if words[1].starts_with("call=") { 1 } else { 0 }
  if theirs.first() is some(current) {
    expect words[1] == "call={current.id}"
    expect skills.has(current.need)

    // Only a danger is ever taken out of turn, and only over those that they've declined.
    if not has_kept_call(name, before, after) {
      for row in could_take.filter(row => is_ahead(row, current)) {
        expect current.need == "safety" and @declined.has((name, row.id))
      }
    }
  }

  if @stalled.has(name) { return }
  screen = @screens[name]
  expect screen.is_on_duty == (words[1] != "away")
  expect screen.call == theirs.first()?.id
  current = theirs.first() else return
  worth_asking = could_take.filter(row => {
    is_declined = @declined.has((name, row.id)) and has_kept_call(name, before, after)
    is_in_turn = row.need == "safety" or not could_take.any(other => is_ahead(other, row))
    is_worse(row, current) and is_in_turn and not is_declined
  })

  expect screen.suggestion == worth_asking.first()?.id
  if screen.suggestion is not none { expect not screen.has_said_no }

  // Nobody can be taken off duty for missing an answer that they weren't asked for.
  if @relay.state.job_of(Name(name))?.answer_by is not none { expect screen.was_asked_to_answer }

  // However many have had the call, this one has been sent all that was said, once and in order.
  @check_heard(name, current.id)
}

fn Shift.check_heard(self, name: Str, id: Int) {
  expect @screens[name].heard.get(id) == some(@said.get(id) else [])
}

fn Shift.check(edit self, before: [Row]) -> List<Row> {
  expect @relay.list("FORECAST") == @model.forecast()
  for each in Listener.all {
    if not @stalled.has(each.name) { @unstall(each.name) }
  }

  after = @rows()
  for i in 1..after.size { expect is_ahead(after[i - 1], after[i]) }
  for line in @relay.list("CREW") { @check_technician(line, before, after) }
  @knows_the_job.retain((id, _) => after.any(row => row.id == id and row.technician is none))
  @declined.retain(((name, _)) => has_kept_call(name, before, after))
  for id, lines in @said { expect @relay.talk_on(id) == lines }
  for (name, id) in @owed {
    if not @stalled.has(name) { @check_heard(name, id) }
  }

  after
}

fn play(steps: [Step]) {
  var shift = Shift(), rows = List<Row>()
  for step in steps {
    shift.take_step(step)
    rows = shift.check(rows)
  }

  shift.stalled.clear()
  _ = shift.check(rows)
}

type Steps = List<Step> where it.size <= 100

test "the rules hold through any shift" (steps: Steps) {
  set_time_limit(120s)
  play(steps)
}

test "a long conversation passes through three technicians, one of whom is slow to read" {
  play([
    :away(:tess),
    :call(:saw, :mechanical),
    :answer(:tom),
    :ramble(1),
    :stall(:tom),
    :ramble(1),
    :call(:drill, :mechanical),
    :ramble(2),
    :cancel(1),
    :unstall(:tom),
    :call(:press, :safety),
    :switch(:tom),
    :ready(:tess),
    :answer(:tess),
    :disconnect(:tess),
    :retrain(:tad, :mechanical),
    :ready(:tad),
    :done(:tad),
  ])
}

// ## Any three things

// Random shifts seldom get far with one call. So this plays an opening, and then every sequence of
// three of the choices.
fn play_any_three(opening: List<Step>, choices: [Step]) {
  play(opening + List.filled_by(3, _ => each(choices)))
}

// Each choice can take a call from Tom, or give him one.
test "a technician catches up with any three things that happen while their connection is slow" {
  play_any_three(
    opening: [:away(:tess), :call(:saw, :mechanical), :answer(:tom), :stall(:tom)],
    choices: [
      :away(:tom),
      :ready(:tom),
      :retrain(:tom, :electrical),
      :retrain(:tom, :mechanical),
      :call(:press, :mechanical),
      :cancel(1),
    ],
  )
}

// Tess has held call 1, and Tom is free.
test "the rules hold through any three things that happen after a hold" {
  play_any_three(
    opening: [:away(:tom), :call(:press, :mechanical), :hold(:technician(:tess), 1), :ready(:tom)],
    choices: [
      :hold(:technician(:tess), 1),
      :hold(:sue(1), 2),
      :resume(1),
      :wait(1),
      :pass(:sue(1), :electrical),
      :retrain(:tom, :electrical),
      :away(:tess),
      :ready(:tess),
      :call(:saw, :mechanical),
      :call(:saw, :safety),
    ],
  )
}

// Tom has call 1, and has declined call 2.
test "the rules hold through any three things that happen after a decline" {
  set_time_limit(120s)
  play_any_three(
    opening: [
      :away(:tess),
      :call(:saw, :mechanical),
      :call(:paint, each(Trade.mechanical, Trade.safety)),
      :decline(:tom),
    ],
    choices: [
      :decline(:tom),
      :switch(:tom),
      :call(:press, :mechanical),
      :call(:drill, :mechanical),
      :cry(none),
      :hold(:sue(2), 1),
      :wait(1),
      :ready(:tess),
      :away(:tess),
      :done(:tom),
    ],
  )
}

// Tom and Tess have breakdowns, and both have declined a danger at paint.
test "the rules hold through any three things that happen after a danger is declined" {
  set_time_limit(120s)
  play_any_three(
    opening: [
      :call(:saw, :mechanical),
      :call(:drill, :mechanical),
      :call(:paint, :safety),
      :decline(:tom),
      :decline(:tess),
    ],
    choices: [
      :call(:paint, :safety),
      :technician_calls(:tad, :paint, :safety),
      :cry(none),
      :say(:olga, 3),
      :decline(:tess),
      :decline_and_stall(:tom),
      :switch(:tess),
    ],
  )
}

// Tom has safety call 2, and has placed safety call 3.
test "the rules hold through any three things that happen after a technician reports a danger" {
  set_time_limit(120s)
  play_any_three(
    opening: [
      :away(:tess),
      :call(:saw, :mechanical),
      :call(:press, :safety),
      :switch(:tom),
      :technician_calls(:tom, :drill, :safety),
    ],
    choices: [
      :done(:tom),
      :cancel(2),
      :cancel(3),
      :ready(:tom),
      :cry(some(:tom)),
      :answer(:tom),
      :retrain(:tom, :electrical),
      :ready(:tess),
    ],
  )
}
