// These tests break each rule in `State.rules` on purpose, which the commands never do.
import ./harness { factory }

const first_call = CallId(1)

// Returns whether the rules allow this edit, starting from a State with one open call.
fn is_allowed(make_edit: fn(edit State)) -> Bool {
  var relay = factory()
  relay.run("olga", "CALL saw electrical no power")

  var after = copy relay.state, tx = saved_state.fake_tx("", relay.now)
  make_edit(edit after)
  saved_state.run_rules(relay.state, after, edit tx)
  tx.broken_rule is none
}

test "an open call's conversation can only be added to" {
  expect is_allowed(state => state.log_message(first_call, "olga", "hello", :other, Moment.epoch()))
  expect not is_allowed(state => state.entries.remove((first_call, 1)))
  expect not is_allowed(state => {
    _ = state.entries.update((first_call, 1), entry => { entry.who = "omar" })
  })
}

test "a technician can only have an open call that they're qualified for" {
  expect is_allowed(state => state.connect("tess", first_call, Moment.epoch()))
  expect not is_allowed(state => state.connect("tom", first_call, Moment.epoch()))
  expect not is_allowed(state => state.connect("tess", CallId(2), Moment.epoch()))
}

type Caller = olga | omar
type Move = call | call_with_message | say | cancel

test "callers can only add three entries each to a full conversation, and can always ask for help" (
  is_safety: Bool,
  moves: List<(Caller, Move)>,
) {
  call = if is_safety { "SAFETY saw" } else { "CALL saw mechanical" }
  var relay = factory()
  relay.run("otto", call)
  for _ in 1..2000 {
    relay.state.log_message(first_call, "otto", "help", :other, relay.now)
  }

  var have_called = Set<Text>()
  for (caller, move) in moves {
    reply = relay.send(caller.name, match move {
      :call => copy call
      :call_with_message => "{call} help"
      :say => "SAY 1 help"
      :cancel => "CANCEL 1"
    })

    is_first = move is :call | :call_with_message and have_called.add(caller.name)
    if move is :call or is_first { expect reply == "OK 1" }
    expect relay.state.entries.size() <= 2000 + 3 * have_called.size
  }
}

test "the conversations of the last 1000 calls to close are kept" {
  var relay = factory()
  relay.run("olga", "SAFETY press still open")
  for id in 2..=1002 {
    relay.run("olga", "SAFETY saw")
    relay.run("sue", "DONE {id}")
  }

  expect [1, 2, 3].map(id => relay.state.has_conversation(CallId(id))) == [true, false, true]
  expect relay.state.entries.size() == 2 + 1000 * 2
  expect relay.state.closed_as.size() == 1000
}
