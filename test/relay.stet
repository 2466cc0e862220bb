// Starts the built relay for a script, and talks to it on real sockets.
//
// A script starts in an empty folder, with the program's path in PROGRAM and a free port in PORT.
import exec
import net
import server/listener

pub type Client { socket: net.Conn, connection: listener.Connection }

fn token_of(name: Str) -> Text { "{name}-0123456789abcdef" }

fn tokens_for(names: [Text]) -> Text { names.map(name => "{name}:{token_of(name)}").join(",") }

// Sue is the supervisor, and Olga and Omar are the operators.
pub fn start_relay(
  port: net.Port,
  technicians: [Text],
  more_settings: [exec.Variable] = [],
) -> exec.Child {
  program = Env.get("PROGRAM") else panic("PROGRAM isn't set")
  staff: List<exec.Variable> = [
    exec.Variable { name: "SUPERVISORS", value: tokens_for(["sue"]) },
    exec.Variable { name: "TECHNICIANS", value: tokens_for(technicians) },
    exec.Variable { name: "OPERATORS", value: tokens_for(["olga", "omar"]) },
  ]
  options = exec.Start { output: :pipe, error: :inherit, env: staff + more_settings }

  command = exec.any_program(program, ["--listen", "127.0.0.1:{port}"])
  :started(relay) = exec.start(command, options) else panic("the relay didn't start")
  if Exec.stream(relay, :output)?.next() is none { panic("the relay didn't start") }
  relay
}

pub fn sign_in(port: net.Port, name: Str) -> Client {
  socket = net.connect("127.0.0.1", port)
  connection = listener.wrap_outgoing(socket.id(), 60s)
  var client = Client { socket, connection }
  _ = client.ask("HELLO {name} {token_of(name)}")
  client
}

// Skips lines until one starts with the prefix, and returns that one.
pub fn Client.skip_to(edit self, prefix: Str) -> Text {
  loop {
    line = @connection.read_line(2048).utf8_lossy()
    if line.starts_with(prefix) { return line }
    if line.starts_with("ERR") { panic("the relay said {line}") }
  }
}

pub fn Client.ask(edit self, request: Str) -> Text {
  @connection.send("{request}\n")
  @skip_to("OK")
}

// Returns false if the relay had no room to save it.
pub fn Client.is_saved(edit self, request: Str) -> Bool {
  @connection.send("{request}\n")
  loop {
    line = @connection.read_line(2048).utf8_lossy()
    if line.starts_with("OK") { return true }
    if line.starts_with("ERR not_saved") { return false }
    if line.starts_with("ERR") { panic("the relay said {line}") }
  }
}

// Sends these bytes and no more, and returns every line up to the end of the connection.
pub fn Client.last_words(edit self, text: Str) -> List<Text> {
  @connection.send(text)
  @connection.flush()
  Net.shutdown(@socket)

  var lines = List<Text>()
  loop {
    line = @connection.read_line(2048) catch :closed { return lines }
    lines.push(line.utf8_lossy())
  }
}

pub fn check(got: Str, wanted: Str) {
  if got != wanted { panic("expected {wanted}, but got {got}") }
}
