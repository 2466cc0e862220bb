// What one client knows, going only by the lines that its feed has sent it.
import ./feed { Feed }
import ./harness { Factory, person }
import ./triage { CallId }

pub type Screen {
  feed: Feed,
  pub readonly is_on_duty: Bool = false,
  pub readonly call: Int? = none,
  pub readonly was_asked_to_answer: Bool = false,  // and hasn't yet
  pub readonly suggestion: Int? = none,
  pub readonly has_said_no: Bool = false,            // to the last suggestion that it was sent
  pub readonly heard: Map<Int, List<Text>> = Map(),  // what was said, for each call that it's seen
}

pub fn Screen.new(name: Str) -> Screen { Screen { feed: Feed(person(name)) } }

// These two do what talk.stet does after CALL and after FOLLOW.
pub fn Screen.placed(edit self, id: Int) { @feed.follow(CallId(id)) }

pub fn Screen.follow(edit self, id: Int) {
  @feed.replay(CallId(id))
  @forget(id)
}

// The call's conversation is about to be sent from its start.
pub fn Screen.forget(edit self, id: Int) { _ = @heard.swap_remove(id) }

pub fn Screen.answered(edit self) { @was_asked_to_answer = false }

pub fn Screen.declined(edit self) { @has_said_no = true }

// Reads all that there is to read. Returns each call that it was connected to or had suggested, as
// it was described.
pub fn Screen.read(edit self, relay: Factory) -> List<Text> {
  var tickets = List<Text>()
  loop {
    for line in feed.render(@feed.advance(relay.state), relay.state, relay.now).lines() {
      words = line.words().list()
      @show(words)
      if words[0] is "CONNECTED" | "SUGGEST" { tickets.push(words[1..].join(" ")) }
    }

    if not @feed.has_news(relay.state) { return tickets }
  }
}

// Each notice has to make sense after the ones before it.
fn Screen.show(edit self, words: [Str]) {
  if words[0] == "DUTY" {
    expect words[1] == if @is_on_duty { "off" } else { "on" }
    @is_on_duty = not @is_on_duty
    return
  }

  id = words[1].to_int() else panic("no call")
  match words[0] {
    "CONNECTED" => {
      expect @is_on_duty and @call is none
      @call = id
      @was_asked_to_answer = true
      @forget(id)
    }
    "RELEASED" => {
      expect @call == some(id)
      @call = none
      @suggestion = none
    }
    "SUGGEST" => {
      expect @call is not none and @suggestion is none
      @suggestion = id
      @has_said_no = false
    }
    "WITHDRAWN" => {
      expect @suggestion == some(id)
      @suggestion = none
    }
    else => {
      expect words[0] == "LOG"
      edit lines = @heard.get_or_insert(id, [])
      if words[4] == "said" { lines.push("{words[3]}: {words[5..].join(" ")}") }
    }
  }
}
