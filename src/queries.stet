// The commands that only read. Anyone who has signed in may send them.
import ./protocol { Query }
import ./state { State }

// Returns the reply, which is "OK", a number of lines, and then those lines.
pub fn run(state: State, query: Query, now: Moment) -> Text {
  lines = match query {
    :crew => crew(state)
    :forecast(ahead) => forecast(state, now + ahead)
  }

  (["OK {lines.size}"] + lines).join("\n")
}

fn crew(state: State) -> List<Text> {
  state.qualifications.all().to_list().map(((name, row)) => "{name} {row.skills.join(",")}")
}

fn forecast(state: State, time: Moment) -> List<Text> {
  line = state.line_at(time)
  var lines = List<Text>()
  for i, station in line.stations {
    lines.push("station {station.name} {station.pace * 1ms} {line.time_to_harm(i) / 1000}s")
    if line.bins.get(i) is some(bin) { lines.push("bin {bin.count()}/{bin.capacity}") }
  }

  lines
}
