// Handles one connection. A command gets its reply only once it's safely on disk, and a client is
// shown only what's on disk.
import error
import net
import tasks
import server/listener
import server/rules
import ./commands
import ./feed { Feed }
import ./presence { Presence }
import ./protocol { Command }
import ./queries
import ./refusal { Refusal }
import ./staff { Person, Staff }
import ./state { database, State }
import ./triage { CallId }

const max_sign_in_size = 512
const max_line_size = 16 << 10

pub const options: listener.Options = listener.Options {
  files_per_connection: 0,
  memory_per_connection: 256 << 10,
  read_timeout: 60s,
  shutdown_timeout: 4s,
}

pub fn handle_connection(edit connection: listener.Connection, staff: Staff) {
  // The client may be speaking another protocol, so nothing after a bad first line is read.
  person = sign_in(edit connection, staff)
    else return connection.send("ERR sign_in begin with HELLO, your name and your token\n")
  connection.send("OK {person.role.name}\n")
  connection.idle_timeout = forever  // People mostly listen. TCP keepalive drops a dead client.

  var client = Feed(person)
  converse(edit connection, staff, edit client) catch :closed {
    send_what_is_due(edit connection, edit client)  // It may only have closed its sending side.
    connection.mark_idle()                          // Otherwise the listener would reset it.
    fail listener.EndReason.closed
  }

  send_what_is_due(edit connection, edit client)
  connection.send("OK\n")
}

// Answers requests until the client quits. Its person counts as connected for just this long.
fn converse(edit connection: listener.Connection, staff: Staff, edit client: Feed) {
  _visit = Presence.add(client.person.name)
  loop {
    connection.send(take_news(edit client, database.state()))
    line = next_line(edit connection, client) else continue
    reply = respond(staff, edit client, line) else return
    connection.send("{reply}\n")
  }
}

// This keeps to one snapshot, so that it ends however much more is said, and loses nothing if a
// closed call is forgotten while the client reads.
fn send_what_is_due(edit connection: listener.Connection, edit client: Feed) {
  state = database.state()
  loop {
    news = take_news(edit client, state)
    if news.is_empty() { return connection.flush() }
    connection.send(news)
    if not tasks.yield_now() { fail listener.EndReason.aborted }  // Sending may never wait.
  }
}

fn take_news(edit client: Feed, state: State) -> Text {
  feed.render(client.advance(state), state, Clock.now())
}

// Waits for a line. Returns none if there's news to send first, or if the line needs no more done.
fn next_line(edit connection: listener.Connection, client: Feed) -> Text? {
  news = database.watch(state => client.has_news(state)) catch e {
    Log.line("can't watch for news: {e}")
    fail listener.EndReason.aborted
  }

  connection.mark_idle()  // A shutdown doesn't wait for a connection that is between requests.
  line = connection.read_line_or(max_line_size, news.key, () => news.is_due()) catch :too_long {
    skip_line(edit connection)
    connection.send("{refused(:too_long)}\n")
    none
  }

  text = (try line).utf8_lossy()
  if text.is_blank() { none } else { text }
}

// If the input ends within the line, the listener's own `skip_line` lets nothing more be sent.
fn skip_line(edit connection: listener.Connection) {
  loop {
    if connection.buffered().find('\n') is some(at) { return connection.skip(at + 1) }
    connection.skip(connection.buffered_size())
    connection.fill_buffer()
  }
}

fn sign_in(edit connection: listener.Connection, staff: Staff) -> Person? {
  connection.mark_idle()
  line = connection.read_line(max_sign_in_size).utf8_lossy()
  match line.words().list() {
    [verb, name, token] if verb.equals_no_case_ascii("HELLO") =>
      staff.identify(connection.socket, name, token)
    else => none
  }
}

// Returns the reply, or none if the client has quit.
fn respond(staff: Staff, edit client: Feed, line: Str) -> Text? {
  {
    match protocol.parse(line) {
      :query(query) => some(queries.run(database.state(), staff.technicians, query, Clock.now()))
      :command(command) => {
        id = save(staff, client.person, command) else return "OK"
        client.follow(id)  // The call may close before the feed next looks for it.
        some("OK {id}")
      }
      :follow(id) => {
        if not database.state().has_conversation(id) { fail Refusal.no_call }
        client.replay(id)
        some("OK")
      }
      :quit => none
    }
  } catch e {
    match e {
      Refusal(reason) => some(refused(reason))
      error.Error(failure) => {
        Log.line("can't save a change: {failure}")
        some(refused(if failure.had_no_effect() { :not_saved } else { :unsure }))
      }
    }
  }
}

fn save(staff: Staff, person: Person, command: Command) -> CallId? {
  // `run` checks this too, but it isn't reached while the disk is failing.
  commands.check_technician(staff.technicians, command)

  database.change(rules.no_caller(), (state, tx) => {
    if commands.is_essential(state, person, command) { tx.allow_when_full() }
    commands.run(edit state, staff.technicians, person, command, tx.now)
  })
}

fn refused(reason: Refusal) -> Text { "ERR {reason.name} {reason.explanation}" }

pub fn send_goodbye(socket: net.Conn, reason: listener.EndReason) {
  match reason {
    :full => _ = Net.write(socket, "BYE the relay is full\n")
    :draining => _ = Net.write(socket, "BYE the relay is shutting down\n")
    :idle | :too_long | :stopped(_) | :closed | :aborted => {}
  }
}
