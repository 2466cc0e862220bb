// Drives the relay as talk.stet does, but with no network, disk or clock.
import server/saved_state
import ./commands
import ./feed { Feed }
import ./names { Name }
import ./protocol
import ./queries
import ./staff { Person }
import ./state { Event, State }
import ./triage { CallId }

pub type Factory { pub state: State, pub now: Moment }

pub fn Factory.new() -> Factory { Factory { state: State.new(), now: Moment.epoch() } }

// The times to harm start at 10 minutes for the saw, 4 for the drill, 0 for the press and 3 for
// paint.
pub fn factory() -> Factory {
  var relay = Factory()
  relay.run("sue", "LINE saw 20s 6/10 drill 30s 4/20 press 1m 5/8 paint 30s")
  relay.run("sue", "QUALIFY tess electrical mechanical")
  relay.run("sue", "QUALIFY tom mechanical")
  relay
}

// Tom has yet to answer call 1, which Olga placed at the saw.
pub fn factory_with_tom_at_work() -> Factory {
  var relay = factory()
  relay.run("tom", "READY")
  relay.run("olga", "CALL saw mechanical")
  relay
}

// A person's role goes by the first letter of their name.
pub fn person(name: Str) -> Person {
  role: staff.Role = match name[0] {
    's' => :supervisor
    't' => :technician
    else => :operator
  }

  Person { name: Name(name), role }
}

// Returns the reply, without a refusal's explanation.
pub fn Factory.send(edit self, name: Str, line: Str) -> Text {
  var draft = copy @state
  reply = respond(edit draft, person(name), line, @now) catch e { return "ERR {e.name}" }
  @commit(draft)
  reply
}

fn Factory.commit(edit self, take draft: State) {
  var tx = saved_state.fake_tx("", @now)
  saved_state.run_rules(@state, draft, edit tx)
  expect tx.broken_rule is none
  @state = draft
}

fn respond(edit state: State, sender: Person, line: Str, now: Moment) -> Text {
  technicians = Set.of(["tad", "tess", "tina", "tom"].map(name => Name(name)))
  match protocol.parse(line) {
    :query(query) => queries.run(state, technicians, query, now)
    :command(command) => {
      placed = commands.run(edit state, technicians, sender, command, now)
      if placed is some(id) { "OK {id}" } else { "OK" }
    }
    :follow(_) | :quit => "OK"
  }
}

// Lets time pass, and then makes a round as rounds.stet does.
pub fn Factory.wait(edit self, time: Duration, gone: [Name] = []) {
  @now += time
  var draft = copy @state
  draft.make_round(gone, @now, @now)
  @commit(draft)
}

// Sends a command that has to be accepted.
pub fn Factory.run(edit self, name: Str, line: Str) { expect @send(name, line).starts_with("OK") }

// Returns the lines of a listing.
pub fn Factory.list(edit self, query: Str) -> List<Text> {
  reply = @send("sue", query)
  lines = reply.lines()
  expect lines[0] == "OK {lines.size - 1}"
  lines[1..].map(line => copy line)
}

pub fn Factory.bins(edit self, query: Str) -> Text {
  @list(query).filter(line => line.starts_with("bin ")).map(line => copy line[4..]).join(" ")
}

pub fn Factory.events_on(self, id: Int) -> List<Event> {
  @state.entries_from(CallId(id), 0, 10_000).map(entry => entry.event)
}

// Everything that was said on a call, with who said it.
pub fn Factory.talk_on(self, id: Int) -> List<Text> {
  var lines = List<Text>()
  for entry in @state.entries_from(CallId(id), 0, 10_000) {
    if entry.event is :said(message) { lines.push("{entry.who}: {message}") }
  }

  lines
}

// Returns all that the feed has to send, with the times left out.
pub fn drain(edit client: Feed, relay: Factory) -> List<Text> {
  var lines = List<Text>()
  while client.has_news(relay.state) {
    notices = client.advance(relay.state)
    for line in feed.render(notices, relay.state, relay.now).lines() {
      lines.push(without_time(line))
    }
  }

  lines
}

// A feed that has been sent all that there is so far.
pub fn feed_of(name: Str, relay: Factory) -> Feed {
  var client = Feed(person(name))
  _ = drain(edit client, relay)
  client
}

// Leaves the time out of a LOG line.
pub fn without_time(line: Str) -> Text {
  match line.split(' ').list() {
    ["LOG", id, time, ..] => "LOG {id}{line["LOG {id} {time}".size..]}"
    else => line
  }
}
