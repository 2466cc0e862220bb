// Random shifts, which check NOTES.md's rules after every step.
import ./harness { factory, Factory }
import ./names { Name }

type Where = saw | drill | press | paint
type Trade = electrical | mechanical | safety
type Who = tess | tom | tad
type Small = Int where 0 <= it <= 8

type Step =
  | call(Where, Trade)
  | count(Where, Small)
  | say(Small)
  | cancel(Small)
  | ready(Who)
  | away(Who)
  | disconnect(Who)
  | done(Who)
  | switch(Who)
  | retrain(Who, Trade)
  | wait(Small)

// A line of QUEUE.
data Row { id: Int, need: Text, seconds: Int, technician: Text? }

fn rows(edit relay: Factory) -> List<Row> {
  relay.list("QUEUE").map(line => {
    words = line.words().list()
    Row {
      id: words[0].to_int() else panic("no id"),
      need: words[2],
      seconds: words[3].trim_suffix("s").to_int() else panic("no time"),
      technician: words.get(5).map(name => copy name),
    }
  })
}

// QUEUE's rounding hides nothing here, since every pace divides the press's and waits are whole
// seconds.
fn is_worse(a: Row, b: Row) -> Bool {
  b.need != "safety" and (a.need == "safety" or a.seconds < b.seconds)
}

fn is_ahead(a: Row, b: Row) -> Bool { is_worse(a, b) or (not is_worse(b, a) and a.id < b.id) }

fn take_step(edit relay: Factory, step: Step, edit said: Map<Int, List<Text>>) {
  match step {
    :call(station, :safety) => relay.run("olga", "SAFETY {station.name}")
    :call(station, trade) => _ = relay.send("olga", "CALL {station.name} {trade.name}")
    :count(station, count) => _ = relay.send("olga", "COUNT {station.name} out={count}")
    :say(id) => {
      text = "line {said.get(id)?.size else 0}"
      if relay.send("sue", "SAY {id} {text}") == "OK" {
        said.get_or_insert(id, []).push("sue: {text}")
      }
    }
    :cancel(id) => _ = relay.send("olga", "CANCEL {id}")
    :ready(who) => relay.run(who.name, "READY")
    :away(who) => relay.run(who.name, "AWAY")
    :disconnect(who) => relay.wait(0s, [Name(who.name)])
    :done(who) => if relay.state.job_of(Name(who.name)) is some(job) {
      relay.run(who.name, "DONE {job.call}")
    }
    :switch(who) => if relay.state.job_of(Name(who.name))?.suggestion is some(id) {
      relay.run(who.name, "SWITCH {id}")
    }
    :retrain(who, trade) => _ = relay.send("sue", "QUALIFY {who.name} {trade.name}")
    :wait(steps) => relay.wait(20s * steps)
  }
}

fn check_technician(relay: Factory, crew_line: Str, before: [Row], after: [Row]) {
  words = crew_line.words().list()
  name = words[0]
  skills = "{words.get(2) else ""},safety".split(',').map(skill => copy skill)
  could_take = after.filter(row => row.technician is none and skills.has(row.need))
  if words[1] == "free" { expect could_take.is_empty() }

  held = after.filter(row => row.technician == some(name))
  expect held.size == if words[1].starts_with("call=") { 1 } else { 0 }
  current = held.first() else return
  expect words[1] == "call={current.id}"
  expect skills.has(current.need)

  is_new = not before.any(row => row.id == current.id and row.technician == some(name))
  if is_new { expect not could_take.any(row => is_ahead(row, current)) }

  suggested = relay.state.job_of(Name(name))?.suggestion.map(id => Int(id))
  expect suggested == could_take.first_where(row => is_worse(row, current))?.id
}

test "the rules hold through any shift" (steps: List<Step>) {
  var relay = factory(), said = Map<Int, List<Text>>()
  for name in ["tess", "tom"] { relay.run(name, "READY") }

  for step in steps {
    before = rows(edit relay)
    take_step(edit relay, step, edit said)
    after = rows(edit relay)

    for i in 1..after.size { expect is_ahead(after[i - 1], after[i]) }
    for line in relay.list("CREW") { check_technician(relay, line, before, after) }
    for id, lines in said { expect relay.talk_on(id) == lines }
  }
}
