// The commands that only read. Anyone who has signed in may send them.
import ./protocol { Query }
import ./state { State }

// Returns the reply, which is "OK", a number of lines, and then those lines.
pub fn run(state: State, query: Query) -> Text {
  lines = match query {
    :crew => crew(state)
  }

  (["OK {lines.size}"] + lines).join("\n")
}

fn crew(state: State) -> List<Text> {
  state.qualifications.all().to_list().map(((name, row)) => "{name} {row.skills.join(",")}")
}
