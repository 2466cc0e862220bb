// Reads a SAFETY. People type badly in an emergency, so nothing here refuses a request.
part of protocol

// What follows SAFETY. Whether it begins with a station depends on the line when it's run.
pub data Report { first_word: Name?, after_first_word: Message?, whole: Message? }

const letters = ascii_set_where(c => c is 'a'..='z' | 'A'..='Z')
const punctuation = ascii_set(",.:;!?")

// What separates words.
fn is_gap(char: Char) -> Bool { char is ' ' | '\t' | '\u{a0}' }

// Returns none unless the request spells SAFETY from its first letter.
fn read_safety(request: Str) -> Report? {
  claim succeeds  // However it's written, it isn't refused.

  text = try after_safety(request)
  (word, rest) = cut_first_word(text)
  Report {
    first_word: Name.of(word.trim_end_chars(punctuation).lower_ascii()),
    after_first_word: cut_to_fit(rest),
    whole: cut_to_fit(text),
  }
}

// Returns what follows the word SAFETY and its punctuation.
fn after_safety(request: Str) -> Str? {
  start = try request.bytes.find_in(letters)
  word = request[start..].first_bytes("safety".size)
  if not word.equals_no_case_ascii("safety") { return none }
  request[start + word.size..].trim_start_chars(punctuation)
}

// Returns the first word, and what follows it. As in any request, a stray line ending or form feed
// before a word is skipped too.
fn cut_first_word(text: Str) -> (Str, Str) {
  (_, words) = unicode.split_prefix_where(text, c => is_gap(c) or c is '\r' | '\n' | '\u{c}')
  unicode.split_prefix_where(words, c => not is_gap(c))
}

// Returns none if there's no message.
fn cut_to_fit(text: Str) -> Message? {
  shown = printable(text)
  kept = unicode.trim_where(shown, is_gap)
  if kept.is_empty() { none } else { Message(kept.first_bytes(max_message_size)) }
}
