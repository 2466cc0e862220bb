// Safety calls, as people might type them.
import ./harness { factory, Factory }
import ./model { Where }

table Mark    | text: Str {
  comma       | ","
  period      | "."
  colon       | ":"
  semicolon   | ";"
  exclamation | "!"
  question    | "?"
}

table Gap  | text: Str {
  space    | " "
  tab      | "\t"
  no_break | "\u{a0}"
}

// How a word is typed, and the gap after it.
data Typing { capitals: [Bool; 6], marks: List<Mark>, gap: Gap, more_gaps: List<Gap> }

fn Typing.of(self, word: Str) -> Text {
  @without_gap(word) + ([@gap] + @more_gaps).map(gap => gap.text).join("")
}

fn Typing.without_gap(self, word: Str) -> Text {
  letters = List.filled_by(word.size, i => {
    if @capitals[i] { word[i..i + 1].upper_ascii() } else { copy word[i..i + 1] }
  })

  letters.join("") + @marks.map(mark => mark.text).join("")
}

fn without_letters(text: Str) -> Text {
  var kept = ""
  for char in text.chars {
    if char is not 'a'..='z' | 'A'..='Z' { kept.push_char(char) }
  }

  kept
}

// Any text, often with its 1000th byte close to a character's edge.
data Cry { lead: Lead, text: Text }

type Lead = Int where 0 <= it <= 1004

fn Cry.typed(self) -> Text { "x".repeat(@lead) + @text + "é€😀" }

// What a conversation should have of this text from Olga.
fn kept_of(text: Str) -> List<Text> {
  var kept = ""
  for char in text.chars {
    shown = if char.is_unsafe_to_print() { ' ' } else { char }
    if kept.size + shown.utf8_size() > 1000 { break }
    if shown is not ' ' | '\u{a0}' or not kept.is_empty() { kept.push_char(shown) }
  }

  if kept.is_empty() { [] } else { ["olga: {kept}"] }
}

test "a safety call reaches its station with all that fits of its message, however it's typed" (
  noise: Text,
  verb: Typing,
  is_run_on: Bool,
  station: Typing,
  place: Where,
  cry: Cry?,
) {
  var relay = factory()
  message = cry?.typed() else ""
  opening = if is_run_on { verb.without_gap("safety") } else { verb.of("safety") }
  request = without_letters(noise) + opening + station.of(place.name) + message
  expect relay.send("olga", request) == "OK 1"
  expect relay.list("QUEUE")[0].starts_with("1 {place.name} safety ")
  expect relay.talk_on(1) == kept_of(message)
}

// Words that are nearly a station's name, and others that people might put in its place.
table NearMiss | text: Str {
  misspelled   | "sawe"
  run_on       | "saw,drill"
  bracketed    | "(saw)"
  late         | "the saw"
  unknown      | "?"
  accented     | "sàw"
  too_long     | "the-place-by-the-door-to-the-loading-dock"
}

test "a safety call for no known station gets in, with all that fits of what follows SAFETY" (
  verb: Typing,
  place: NearMiss,
  cry: Cry,
  has_line: Bool,
) {
  var relay = if has_line { factory() } else { Factory() }
  text = "{place.text} {cry.typed()}"
  expect relay.send("olga", verb.of("safety") + text) == "OK 1"
  expect relay.list("QUEUE") == ["1 ? safety none waiting"]
  expect relay.talk_on(1) == kept_of(text)
}

type Texts = List<Text> where it.size <= 10

test "whatever follows SAFETY, a technician is sent and can close the call" (
  texts: Texts,
  has_line: Bool,
) {
  var relay = if has_line { factory() } else { Factory() }
  relay.run("tom", "READY")
  for i, text in texts {
    expect relay.send("olga", "SAFETY {text}") == "OK {i + 1}"
    relay.run("tom", "DONE {i + 1}")
  }
}

// Whatever is on either side of the word, including nothing.
test "a request is a safety call just if SAFETY is spelled from its first letter" (
  before: Text,
  verb: Typing,
  after: Text,
) {
  var relay = factory()
  rest = verb.without_gap("safety") + after
  expect relay.send("olga", without_letters(before) + rest) == "OK 1"

  not_safety = without_letters(before) + each("x", "X ", "s", "safet", "saf ety", "SAY 9 ") + rest
  expect relay.send("omar", not_safety).starts_with("ERR")
}

test "a no-break space is dropped from a message's ends as a space is, and kept inside it" {
  var relay = factory()
  relay.run("olga", "SAFETY {each("saw", "")}\u{a0} \u{a0}10\u{a0}kg fell \u{a0}")
  expect relay.talk_on(1) == ["olga: 10\u{a0}kg fell"]
}
