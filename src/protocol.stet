// Parses a line into a request. README.md lists the commands.
import ./names { Name }
import ./refusal { Refusal }
import ./state { max_skills }

pub type Request = query(Query) | command(Command) | quit

pub type Query = crew

pub type Command = qualify(technician: Name, skills: List<Name>)

pub fn parse(line: Str) -> Request {
  var words = Words { rest: line }
  request: Request = match words.next().upper_ascii() {
    "QUALIFY" => :command(:qualify(words.name(), parse_skills(edit words)))
    "CREW" => :query(:crew)
    "QUIT" => :quit
    else => fail Refusal.unknown_command
  }

  if not words.is_empty() { fail Refusal.bad_arguments }
  request
}

fn parse_skills(edit words: Words) -> List<Name> {
  var skills = List<Name>()
  while not words.is_empty() {
    _ = skills.push_unique(words.name())
    if skills.size > max_skills { fail Refusal.too_many_skills }
  }

  skills
}

// The part of a line that hasn't been parsed yet.
type Words { rest: Str }

fn Words.is_empty(self) -> Bool { @rest.is_blank() }

fn Words.next(edit self) -> Text {
  if @is_empty() { fail Refusal.bad_arguments }
  (word, rest) = @rest.trim_start().cut(' ')
  @rest = rest else ""
  word
}

fn Words.name(edit self) -> Name { Name.of(@next()) else fail Refusal.bad_name }
