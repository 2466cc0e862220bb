// Who may sign in, and in which role.
import net
import server/auth_throttle
import server/config
import ./names { Name }

pub type Role = supervisor | technician | operator
pub data Person { name: Name, role: Role }

pub type Staff { roles: List<(Role, config.Tokens)>, pub readonly technicians: Set<Name> = Set() }

// Each variable holds `name:token` pairs, with commas between them.
pub fn from_env() -> Staff {
  var staff = Staff { roles: [] }
  staff.add(:supervisor, config.tokens_from_env("SUPERVISORS"))
  staff.add(:technician, config.tokens_from_env("TECHNICIANS"))
  staff.add(:operator, config.tokens_from_env("OPERATORS"))
  staff
}

fn Staff.add(edit self, role: Role, take tokens: config.Tokens) {
  if @roles.any(((_, others)) => others.overlaps(tokens)) {
    fail config.exit_error(2, "two roles share a token")
  }

  for name in tokens.names() {
    if Name.of(name) is none { fail config.exit_error(2, "{name} isn't a valid name") }
    if @role_of(name) is not none { fail config.exit_error(2, "{name} has two roles") }
    if role is :technician { @technicians.add(Name(name)) }
  }

  @roles.push((role, tokens))
}

fn Staff.role_of(self, name: Str) -> Role? {
  (role, _) = try @roles.first_where(((_, tokens)) => tokens.has(name))
  role
}

// Returns none if the token isn't that person's, or if the client has made too many wrong guesses.
pub fn Staff.identify(self, socket: net.Conn, name: Str, token: Str) -> Person? {
  (role, tokens) = try @roles.first_where(((_, tokens)) => tokens.has(name))
  :valid(owner) = auth_throttle.verify_token_text(socket, token, tokens) else return none
  if owner == name { Person { name: Name(owner), role } } else { none }
}
