// Reads a SAFETY. People type badly in an emergency, so nothing here refuses a request.
part of protocol

// What follows SAFETY. Whether it begins with a station depends on the line when it's run.
pub data Report { first_word: Name?, after_first_word: Message?, whole: Message? }

const letters = ascii_set_where(c => c is 'a'..='z' | 'A'..='Z')
const punctuation = ascii_set(",.:;!?")

// What separates words.
const gaps: [Char; 3] = [' ', '\t', '\u{a0}']

// Returns none unless the request spells SAFETY from its first letter.
fn read_safety(request: Str) -> Report? {
  claim succeeds  // However it's written, it isn't refused.

  text = skip_gaps(try after_safety(request))
  word = first_word(text)
  Report {
    first_word: Name.of(word.trim_end_chars(punctuation).lower_ascii()),
    after_first_word: cut_to_fit(text[word.size..]),
    whole: cut_to_fit(text),
  }
}

// Returns what follows the word SAFETY and its punctuation.
fn after_safety(request: Str) -> Str? {
  start = try request.bytes.find_in(letters)
  word = request[start..].first_bytes("safety".size)
  if not word.equals_no_case_ascii("safety") { return none }
  request[start + word.size..].trim_start_chars(punctuation)
}

// As in any request, a stray line ending or form feed before a word is skipped too.
fn skip_gaps(text: Str) -> Str {
  unicode.split_prefix_where(text, c => gaps.has(c) or c is '\r' | '\n' | '\u{c}').1
}

fn first_word(text: Str) -> Str {
  var word = text
  for gap in gaps { word = word.cut_text("{gap}").0 }

  word
}

// Returns none if there's no message.
fn cut_to_fit(text: Str) -> Message? {
  shown = printable(text)
  kept = unicode.trim_where(shown, c => gaps.has(c))
  if kept.is_empty() { none } else { Message(kept.first_bytes(max_message_size)) }
}
