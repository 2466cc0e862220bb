// How requests are read: a SAFETY however it's typed, and the others strictly.
import ./harness { drain, factory, Factory, factory_with_tom_at_work, feed_of }
import ./model { Where }

test "a safety call may have capitals, punctuation and tabs" {
  var relay = factory(), sue = feed_of("sue", relay)
  expect relay.send("olga", "SAFETY Saw, hand caught") == "OK 1"
  expect relay.send("omar", "safety!\tSAW\thurry") == "OK 1"
  expect drain(edit sue, relay) == [
    "LOG 1 olga called saw safety",
    "LOG 1 olga said hand caught",
    "LOG 1 omar called saw safety",
    "LOG 1 omar said hurry",
  ]
}

test "a safety call needs no space after SAFETY, and what's before that word is ignored" {
  var relay = factory_with_tom_at_work(), omar = feed_of("omar", relay)
  cases: List<(Text, Text, List<Text>)> = [
    ("SAFETY:saw man down", "2", ["called saw safety", "said man down"]),
    ("safety,drill", "3", ["called drill safety"]),
    ("SAFETY!!help", "4", ["called ? safety", "said help"]),
    ("\u{feff}SAFETY\u{a0}paint\u{a0}fumes", "5", ["called paint safety", "said fumes"]),
    ("*SAFETYpress", "6", ["called press safety"]),
    ("SAFETY-saw x", "4", ["said -saw x"]),
  ]
  for (request, id, events) in cases {
    expect relay.send("omar", request) == "OK {id}"
    expect drain(edit omar, relay) == events.map(event => "LOG {id} omar {event}")
  }
}

test "a first word that's a station's name is always read as the place" {
  var relay = factory_with_tom_at_work(), omar = feed_of("omar", relay)
  expect relay.send("olga", "SAFETY drill sparks") == "OK 2"
  expect relay.send("omar", "SAFETY drill bit hit my eye") == "OK 2"
  expect drain(edit omar, relay)[2..]
    == ["LOG 2 omar called drill safety", "LOG 2 omar said bit hit my eye"]

  expect relay.send("omar", "SAFETY press the stop button") == "OK 3"
  expect drain(edit omar, relay)
    == ["LOG 3 omar called press safety", "LOG 3 omar said the stop button"]
  expect relay.list("FORECAST").has("station press 60s stopped 0s")
}

test "other white space is skipped before the place, but doesn't end it" {
  var relay = factory()
  blank = each("\r", "\u{c}")
  relay.run("olga", "SAFETY {blank}saw hot")
  relay.run("omar", "SAFETY saw{blank}hot")
  expect relay.list("QUEUE") == ["1 saw safety 600s waiting", "2 ? safety none waiting"]
  expect relay.talk_on(1) + relay.talk_on(2) == ["olga: hot", "omar: saw hot"]
}

test "a long safety message is cut to the whole characters that fit" {
  var relay = factory()
  expect relay.send("olga", "SAFETY saw {"x".repeat(999)}é!") == "OK 1"
  expect relay.talk_on(1) == ["olga: {"x".repeat(999)}"]
}

test "a no-break space is dropped from a message's ends as a space is, and kept inside it" {
  var relay = factory()
  relay.run("olga", "SAFETY {each("saw", "")}\u{a0} \u{a0}10\u{a0}kg fell \u{a0}")
  expect relay.talk_on(1) == ["olga: 10\u{a0}kg fell"]
}

test "other requests have to be written exactly" {
  var relay = factory()
  (request, reply) = each(
    ("CALL Saw mechanical", "ERR bad_name"),
    ("CALL ? mechanical", "ERR bad_name"),
    ("CALL saw, mechanical", "ERR bad_name"),
    ("CALL saw\tmechanical", "ERR bad_name"),
    ("CALL\tsaw mechanical", "ERR unknown_command"),
    ("CALL! saw mechanical", "ERR unknown_command"),
    ("CALL:saw mechanical", "ERR unknown_command"),
    ("CALL\u{a0}saw mechanical", "ERR unknown_command"),
    ("\u{feff}QUEUE", "ERR unknown_command"),
    ("SAFTEY saw", "ERR unknown_command"),
    ("CALL saw mechanical {"x".repeat(999)}é!", "ERR bad_message"),
  )
  expect relay.send("olga", request) == reply
}

// ## Generated safety calls

table Mark    | text: Str {
  comma       | ","
  period      | "."
  colon       | ":"
  semicolon   | ";"
  exclamation | "!"
  question    | "?"
}

table Gap  | text: Str {
  space    | " "
  tab      | "\t"
  no_break | "\u{a0}"
}

// How a word is typed, and the gap after it.
data Typing { capitals: [Bool; 6], marks: List<Mark>, gap: Gap, more_gaps: List<Gap> }

fn Typing.of(self, word: Str) -> Text {
  @without_gap(word) + ([@gap] + @more_gaps).map(gap => gap.text).join("")
}

fn Typing.without_gap(self, word: Str) -> Text {
  letters = List.filled_by(word.size, i => {
    if @capitals[i] { word[i..i + 1].upper_ascii() } else { copy word[i..i + 1] }
  })

  letters.join("") + @marks.map(mark => mark.text).join("")
}

fn without_letters(text: Str) -> Text {
  var kept = ""
  for char in text.chars {
    if char is not 'a'..='z' | 'A'..='Z' { kept.push_char(char) }
  }

  kept
}

// Any text, often with its 1000th byte close to a character's edge.
data Cry { lead: Lead, text: Text }

type Lead = Int where 0 <= it <= 1004

fn Cry.typed(self) -> Text { "x".repeat(@lead) + @text + "é€😀" }

// What a conversation should have of this text from Olga.
fn kept_of(text: Str) -> List<Text> {
  var kept = ""
  for char in text.chars {
    shown = if char.is_unsafe_to_print() { ' ' } else { char }
    if kept.size + shown.utf8_size() > 1000 { break }
    if shown is not ' ' | '\u{a0}' or not kept.is_empty() { kept.push_char(shown) }
  }

  if kept.is_empty() { [] } else { ["olga: {kept}"] }
}

test "a safety call reaches its station with all that fits of its message, however it's typed" (
  noise: Text,
  verb: Typing,
  is_run_on: Bool,
  station: Typing,
  place: Where,
  cry: Cry?,
) {
  var relay = factory()
  message = cry?.typed() else ""
  opening = if is_run_on { verb.without_gap("safety") } else { verb.of("safety") }
  request = without_letters(noise) + opening + station.of(place.name) + message
  expect relay.send("olga", request) == "OK 1"
  expect relay.list("QUEUE")[0].starts_with("1 {place.name} safety ")
  expect relay.talk_on(1) == kept_of(message)
}

// Words that are nearly a station's name, and others that people might put in its place.
table NearMiss | text: Str {
  misspelled   | "sawe"
  run_on       | "saw,drill"
  bracketed    | "(saw)"
  late         | "the saw"
  unknown      | "?"
  accented     | "sàw"
  too_long     | "the-place-by-the-door-to-the-loading-dock"
}

test "a safety call for no known station gets in, with all that fits of what follows SAFETY" (
  verb: Typing,
  place: NearMiss,
  cry: Cry,
  has_line: Bool,
) {
  var relay = if has_line { factory() } else { Factory() }
  text = "{place.text} {cry.typed()}"
  expect relay.send("olga", verb.of("safety") + text) == "OK 1"
  expect relay.list("QUEUE") == ["1 ? safety none waiting"]
  expect relay.talk_on(1) == kept_of(text)
}

type Texts = List<Text> where it.size <= 10

test "whatever follows SAFETY, a technician is sent and can close the call" (
  texts: Texts,
  has_line: Bool,
) {
  var relay = if has_line { factory() } else { Factory() }
  relay.run("tom", "READY")
  for i, text in texts {
    expect relay.send("olga", "SAFETY {text}") == "OK {i + 1}"
    relay.run("tom", "DONE {i + 1}")
  }
}

// Whatever is on either side of the word, including nothing.
test "a request is a safety call just if SAFETY is spelled from its first letter" (
  before: Text,
  verb: Typing,
  after: Text,
) {
  var relay = factory()
  rest = verb.without_gap("safety") + after
  expect relay.send("olga", without_letters(before) + rest) == "OK 1"

  not_safety = without_letters(before) + each("x", "X ", "s", "safet", "saf ety", "SAY 9 ") + rest
  expect relay.send("omar", not_safety).starts_with("ERR")
}
