// The commands that only read. Anyone who has signed in may send them.
import ./names { Name }
import ./protocol { Query }
import ./state { State }
import ./triage { place_word, Ticket }

// Returns the reply, which is "OK", a number of lines, and then those lines.
pub fn run(state: State, technicians: Set<Name>, query: Query, now: Moment) -> Text {
  lines = match query {
    :crew => crew(state, technicians)
    :queue => queue(state, now)
    :forecast(ahead) => forecast(state, now + ahead)
  }

  (["OK {lines.size}"] + lines).join("\n")
}

fn crew(state: State, technicians: Set<Name>) -> List<Text> {
  state.crew(technicians).map(((name, row)) => {
    status = match state.duties.get(name) {
      none => "away"
      some(:free(_)) => "free"
      some(:busy(job)) => "call={job.call}"
    }

    "{name} {status} {row.skills.join(",")}".trim_end()
  })
}

fn queue(state: State, now: Moment) -> List<Text> {
  state.queue(now).map(ticket => {
    status = if state.technician_on(ticket.id) is some(name) {
      "with {name}"
    } else if state.holds.get(ticket.id) is some(hold) {
      "held {seconds(hold.time_left(now).ms())}"
    } else {
      "waiting"
    }

    "{ticket_text(ticket)} {status}"
  })
}

fn forecast(state: State, time: Moment) -> List<Text> {
  line = state.line_at(time)
  var lines = List<Text>()
  for i, station in line.stations {
    status = if state.is_stopped(station.name) { "stopped" } else { "running" }
    time_to_harm = seconds(line.time_to_harm(i))
    lines.push("station {station.name} {station.pace * 1ms} {status} {time_to_harm}")
    if line.bins.get(i) is some(bin) { lines.push("bin {bin.count()}/{bin.capacity}") }
  }

  lines
}

pub fn ticket_text(ticket: Ticket) -> Text {
  time_to_harm = ticket.time_to_harm.map(ms => seconds(ms)) else "none"
  "{ticket.id} {place_word(ticket.station)} {ticket.need.word()} {time_to_harm}"
}

// To the nearest second. Calls are ordered by the millisecond.
pub fn seconds(ms: Int) -> Text { "{(ms + 500) / 1000}s" }
