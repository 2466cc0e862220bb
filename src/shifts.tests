// Random shifts, which check NOTES.md's rules after every step. The replies, the bins and the queue
// have to be the model's.
import ./harness { factory, Factory }
import ./model { Machine, Model, Store, Tempo, tick, Trade, Where }
import ./names { Name }

type Who = tess | tom | tad
type Small = Int where 0 <= it <= 8
type Ticks = Int where 0 <= it <= 16

// The station before a bin, and that bin.
data Stage { tempo: Tempo, count: Small, room: Small }

// A line of the four stations, which begins with any of them and may leave one out.
data Layout { stages: [Stage; 4], first: Where, left_out: Where? }

type Step =
  | call(Where, Trade)
  | call_with_count(Where, Trade, Count)
  | count(Where, Count)
  | describe(Layout)
  | say(Small)
  | cancel(Small)
  | ready(Who)
  | away(Who)
  | disconnect(Who)
  | done(Who)
  | switch(Who)
  | retrain(Who, Trade)
  | wait(Ticks)

data Count { is_input: Bool, parts: Small }

fn Count.word(self) -> Text { "{if @is_input { "in" } else { "out" }}={@parts}" }

type Shift {
  relay: Factory,
  model: Model,
  skills: Map<Text, List<Trade>>,
  said: Map<Int, List<Text>> = Map(),
}

fn Shift.new() -> Shift {
  var relay = factory()
  for name in ["tess", "tom"] { relay.run(name, "READY") }

  var skills = Map<Text, List<Trade>>()
  skills["tess"] = [:electrical, :mechanical]
  skills["tom"] = [:mechanical]
  Shift { relay, model: Model(), skills }
}

// ## Taking a step

fn Shift.take_step(edit self, step: Step) {
  match step {
    :call(place, trade) => @call(place, trade, none)
    :call_with_count(place, trade, count) =>
      @call(place, trade, if trade is :safety { none } else { count })
    :count(place, count) => {
      refusal = @model.count(place, count.is_input, count.parts)
      @expect_reply("olga", "COUNT {place.name} {count.word()}", refusal)
    }
    :describe(layout) => @describe(layout)
    :say(id) => @say("sue", id)
    :cancel(id) => @close("olga", "CANCEL", id)
    :ready(who) => @relay.run(who.name, "READY")
    :away(who) => @relay.run(who.name, "AWAY")
    :disconnect(who) => @relay.wait(0s, [Name(who.name)])
    :done(who) => if @relay.state.job_of(Name(who.name)) is some(job) {
      @close(who.name, "DONE", Int(job.call))
    }
    :switch(who) => if @relay.state.job_of(Name(who.name))?.suggestion is some(id) {
      @relay.run(who.name, "SWITCH {id}")
    }
    :retrain(who, trade) => {
      refusal: Text? = if trade is :safety { "not_a_skill" } else { none }
      @expect_reply("sue", "QUALIFY {who.name} {trade.name}", refusal)
      if refusal is none { @skills[who.name] = [trade] }
    }
    :wait(ticks) => {
      @relay.wait(tick * ticks)
      @model.wait(ticks)
    }
  }
}

fn Shift.expect_reply(edit self, name: Str, request: Str, refusal: Text?) {
  expect @relay.send(name, request) == if refusal is some(word) { "ERR {word}" } else { "OK" }
}

fn Shift.call(edit self, place: Where, trade: Trade, count: Count?) {
  request = if trade is :safety {
    "SAFETY {place.name}"
  } else {
    "CALL {place.name} {trade.name} {count.map(each => each.word()) else ""}"
  }

  var next = copy @model
  if next.position_of(place) is none { return @expect_reply("olga", request, "no_station") }
  if count is some(counted) and next.count(place, counted.is_input, counted.parts) is some(word) {
    return @expect_reply("olga", request, word)
  }

  id = next.call(place, trade)
  is_answerable = trade is :safety or @skills.any((_, trades) => trades.has(trade))
  if not is_answerable and not @model.is_open(id) {
    return @expect_reply("olga", request, "no_skill")
  }

  expect @relay.send("olga", request) == "OK {id}"
  @model = next
}

fn Shift.describe(edit self, layout: Layout) {
  var next = Model { ..@model, machines: [], stores: [] }
  for i, stage in layout.stages {
    place = Where.all[(Int(layout.first) + i) % 4]
    if layout.left_out == some(place) { continue }
    next.machines.push(Machine { place, tempo: stage.tempo })
    next.stores.push(Store { sixths: 6 * stage.count, capacity: stage.count + stage.room })
  }

  _ = next.stores.pop()  // The last station has no bin after it.
  is_in_use = @model.calls.any(call => layout.left_out == some(call.place))
  @expect_reply("sue", "LINE {next.description()}", if is_in_use { "station_in_use" } else { none })
  if not is_in_use { @model = next }
}

fn Shift.say(edit self, name: Str, id: Int) {
  text = "line {@said.get(id)?.size else 0}"
  @expect_reply(name, "SAY {id} {text}", if @model.is_open(id) { none } else { "no_call" })
  if @model.is_open(id) { @said.get_or_insert(id, []).push("{name}: {text}") }
}

fn Shift.close(edit self, name: Str, verb: Str, id: Int) {
  @expect_reply(name, "{verb} {id}", if @model.is_open(id) { none } else { "no_call" })
  @model.close(id)
}

// ## Checking the rules

// A line of QUEUE.
data Row { id: Int, need: Text, seconds: Int, technician: Text? }

// Returns the queue, once it has been checked against the model's.
fn Shift.rows(edit self) -> List<Row> {
  lines = @relay.list("QUEUE")
  expect lines.map(line => line.words().list()[..4].join(" ")) == @model.queue()

  lines.map(line => {
    words = line.words().list()
    Row {
      id: words[0].to_int() else panic("no id"),
      need: words[2],
      seconds: words[3].trim_suffix("s").to_int() else panic("no time"),
      technician: words.get(5).map(name => copy name),
    }
  })
}

fn is_worse(a: Row, b: Row) -> Bool {
  b.need != "safety" and (a.need == "safety" or a.seconds < b.seconds)
}

fn is_ahead(a: Row, b: Row) -> Bool { is_worse(a, b) or (not is_worse(b, a) and a.id < b.id) }

fn Shift.check_technician(self, crew_line: Str, before: [Row], after: [Row]) {
  words = crew_line.words().list()
  name = words[0]
  trades = (@skills.get(name) else []).map(trade => copy trade.name)
  expect (words.get(2) else "") == trades.join(",")

  skills = trades + ["safety"]
  could_take = after.filter(row => row.technician is none and skills.has(row.need))
  if words[1] == "free" { expect could_take.is_empty() }

  held = after.filter(row => row.technician == some(name))
  expect held.size == if words[1].starts_with("call=") { 1 } else { 0 }
  current = held.first() else return
  expect words[1] == "call={current.id}"
  expect skills.has(current.need)

  is_new = not before.any(row => row.id == current.id and row.technician == some(name))
  if is_new { expect not could_take.any(row => is_ahead(row, current)) }

  suggested = @relay.state.job_of(Name(name))?.suggestion.map(id => Int(id))
  expect suggested == could_take.first_where(row => is_worse(row, current))?.id
}

test "the rules hold through any shift" (steps: List<Step>) {
  var shift = Shift(), before = List<Row>()
  for step in steps {
    shift.take_step(step)
    expect shift.relay.list("FORECAST") == shift.model.forecast()

    after = shift.rows()
    for i in 1..after.size { expect is_ahead(after[i - 1], after[i]) }
    for line in shift.relay.list("CREW") { shift.check_technician(line, before, after) }
    for id, lines in shift.said { expect shift.relay.talk_on(id) == lines }

    before = after
  }
}
