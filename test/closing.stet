// Saves a conversation from the built relay, as a script would. A scene can't close just its
// sending side, so this uses real sockets.
import exec
import settings
import ./relay { check, sign_in, start_relay }

// An entry is compared without its call and its time.
fn check_lines(got: [Text], wanted: [Text]) {
  check("{got.size} lines", "{wanted.size} lines")
  for i, line in got {
    words = line.words().list()
    check((if words[0] == "LOG" { words[3..] } else { words[..] }).join(" "), wanted[i])
  }
}

fn main() {
  port = settings.port("PORT") else panic("PORT isn't set")
  relay = start_relay(port, ["tom"])
  var sue = sign_in(port, "sue"), olga = sign_in(port, "olga"), tom = sign_in(port, "tom")
  _ = sue.ask("LINE saw 20s 6/10 drill 30s 4/20 press 1m 5/8 paint 30s")
  _ = sue.ask("QUALIFY tom mechanical")
  _ = tom.ask("READY")
  _ = olga.ask("CALL saw mechanical")

  var entries: List<Text> = ["olga called saw mechanical", "tom joined"]
  for i in 1..=500 {
    _ = olga.ask("SAY 1 m{i}")
    entries.push("olga said m{i}")
  }

  for is_closed in [false, true] {
    if is_closed {
      _ = sue.ask("DONE 1")
      entries.push("sue closed")
    }

    // The input may end anywhere: after a line, within one, or within one that's too long.
    endings: List<(Text, List<Text>)> = [
      ("", []),
      ("QUIT\n", ["OK"]),
      ("QUIT\nQUEUE\n", ["OK"]),
      ("QUI", []),
      ("x".repeat(20_000), []),
    ]
    for (ending, replies) in endings {
      var omar = sign_in(port, "omar")
      check_lines(omar.last_words("FOLLOW 1\n{ending}"), ["OK"] + copy entries + replies)
    }
  }

  if exec.stop(relay, :term, 10s) is not :exited(0) { panic("the relay didn't stop cleanly") }
}
