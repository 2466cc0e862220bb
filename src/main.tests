// These tests run the real main on a simulated network, disk and clock.
import server/scenarios { power_loss, set_disk_fault, start, write_bytes }

with scenarios

fn token_of(name: Str) -> Text { "{name}-0123456789abcdef" }

fn tokens_for(names: [Str]) -> Text { names.map(name => "{name}:{token_of(name)}").join(",") }

fn with_server(scenario: fn()) {
  supervisors = "SUPERVISORS={tokens_for(["sue"])}"
  technicians = "TECHNICIANS={tokens_for(["tess", "tom"])}"
  operators = "OPERATORS={tokens_for(["olga", "omar"])}"
  scenarios.run(
    main,
    settings: ["--listen", "127.0.0.1:8090", supervisors, technicians, operators],
    scenario,
  )
}

// Sends a line on the named connection, which stays open, and returns the lines that arrive.
fn send(connection: Str, line: Str) -> List<Text> {
  write_bytes(connection, "{line}\n", 1s).bytes().utf8_lossy().lines().map(each => copy each)
}

// A person's connection has their name.
fn sign_in(name: Str) -> List<Text> { send(name, "HELLO {name} {token_of(name)}") }

test "a token signs in its owner, in their role" {
  with_server(() => {
    expect sign_in("sue") == ["OK supervisor"]
    expect sign_in("tess") == ["OK technician"]
    expect sign_in("olga") == ["OK operator"]
    expect send("olga", "QUALIFY tess electrical")
      == ["ERR not_allowed that command is for another role"]
  })
}

test "a bad first line closes the connection, and the lines after it aren't run" {
  with_server(() => {
    first = each("CREW", "HELLO sue wrong", "HELLO tom {token_of("tess")}", "HELLO eve x")
    reply = write_bytes("stranger", "{first}\nCREW\n", 1s)
    expect reply.bytes() == "ERR sign_in begin with HELLO, your name and your token\n"
    expect reply.is_closed()
  })
}

test "after sign-in, a mistake leaves the connection open" {
  with_server(() => {
    _ = sign_in("sue")
    expect send("sue", "DANCE") == ["ERR unknown_command there's no such command"]
    expect send("sue", "x".repeat(20_000)) == ["ERR too_long the line is too long"]
    expect send("sue", "QUALIFY olga electrical")
      == ["ERR no_technician there's no such technician"]
    expect send("sue", "\r\n  crew \r") == ["OK 0"]
    expect write_bytes("sue", "QUIT\n", 1s).is_closed()
  })
}

test "skills survive a power failure, and one that can't be saved isn't shown" {
  with_server(() => {
    _ = sign_in("sue")
    expect send("sue", "QUALIFY tess electrical mechanical electrical") == ["OK"]
    set_disk_fault(:full)
    expect send("sue", "QUALIFY tom mechanical")[0].starts_with("ERR not_saved")
    set_disk_fault(:ok)

    power_loss()
    start([])
    _ = sign_in("olga")
    expect send("olga", "CREW") == ["OK 1", "tess electrical,mechanical"]
  })
}
