// Who may sign in, and in which role.
import net
import server/auth_throttle
import server/config
import ./names { Name }
import ./rejection { Rejection }

// An archivist may also do all that a volunteer does.
pub type Role = volunteer | archivist

pub data Person { name: Name, role: Role }

pub type Roster { archivists: config.Tokens, volunteers: config.Tokens }

pub fn Roster.from_env() -> Roster {
  archivists = config.tokens_from_env("ARCHIVISTS")
  volunteers = config.tokens_from_env("VOLUNTEERS")
  names = archivists.names() + volunteers.names()
  if not names.all(name => Name.of(name) is not none) {
    fail config.exit_error(2, "a name must be 1 to 64 ASCII letters, digits, '-', '_' or '.'")
  }

  if archivists.overlaps(volunteers) or archivists.names().any(name => volunteers.has(name)) {
    fail config.exit_error(2, "ARCHIVISTS and VOLUNTEERS can't share a name or a token")
  }

  Roster { archivists, volunteers }
}

pub fn Roster.sign_in(self, socket: net.Conn, token: Str) -> Person {
  if owner_of(token, @volunteers, socket) is some(name) { return Person { name, role: :volunteer } }
  name = owner_of(token, @archivists, socket) else fail Rejection.token
  Person { name, role: :archivist }
}

fn owner_of(token: Str, tokens: config.Tokens, socket: net.Conn) -> Name? {
  match auth_throttle.verify_token_text(socket, token, tokens) {
    :valid(name) => Name.of(name) else panic("the names were checked at startup")
    :invalid => none
    :try_later => fail Rejection.busy
  }
}
