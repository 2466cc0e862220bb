// Saves a conversation from the built relay, as a script would. A scene can't close just its
// sending side, so this uses real sockets.
import exec
import settings
import ./relay { check, sign_in, start_relay }

// Returns each line without its time, and a refusal without its explanation.
fn brief(lines: [Text]) -> List<Text> {
  lines.map(line => match line.words().list() {
    ["LOG", _, _, ..] => line.words().list()[3..].join(" ")
    ["ERR", word, ..] => "ERR {word}"
    else => copy line
  })
}

fn check_lines(got: [Text], wanted: [Text]) {
  check("{got.size} lines", "{wanted.size} lines")
  for i, line in brief(got) { check(line, wanted[i]) }
}

fn main() {
  port = settings.port("PORT") else panic("PORT isn't set")
  relay = start_relay(port, ["tom"])
  var sue = sign_in(port, "sue"), olga = sign_in(port, "olga"), tom = sign_in(port, "tom")
  _ = sue.ask("LINE saw 20s 6/10 drill 30s 4/20 press 1m 5/8 paint 30s")
  _ = sue.ask("QUALIFY tom mechanical")
  _ = tom.ask("READY")
  _ = olga.ask("CALL saw mechanical")

  var entries: List<Text> = ["olga called saw mechanical", "tom joined"]
  for i in 1..=500 {
    _ = olga.ask("SAY 1 m{i}")
    entries.push("olga said m{i}")
  }

  for is_closed in [false, true] {
    if is_closed {
      _ = sue.ask("DONE 1")
      entries.push("sue closed")
    }

    var quitter = sign_in(port, "omar"), closer = sign_in(port, "omar")
    check_lines(closer.last_words("FOLLOW 1\n"), ["OK"] + entries)
    check_lines(quitter.last_words("FOLLOW 1\nQUIT\n"), ["OK"] + entries + ["OK"])
  }

  if exec.stop(relay, :term, 10s) is not :exited(0) { panic("the relay didn't stop cleanly") }
}
