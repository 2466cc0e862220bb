// The names of people, stations and skills.

// A name is one word, so it can't be mistaken for two fields of a line.
pub type Name = Text where is_name(it)

fn is_name(text: Str) -> Bool {
  1 <= text.size <= 32 and text.bytes.all(c => c is 'a'..='z' | '0'..='9' | '-' | '_')
}
