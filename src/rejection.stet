// Why a request was rejected. The client gets "ERR" and the case's name.
pub type Rejection =
  | unknown  // There's no such command.
  | args     // It has the wrong number of arguments.
  | bad      // An argument is malformed or out of range.
  | token    // The first line wasn't AUTH with a valid token.
  | busy     // There are too many connections, or too many wrong tokens from this address.
  | denied   // Only an archivist may do that, or for DRAFT, only a reviewer.
  | outside  // A time is outside the recording, the task or the span that was acknowledged.
  | order    // A word's time is before that of the word before it.
  | exists   // An interview already has that name.
  | missing  // There's no such interview.
  | unheld   // The task isn't yours, or it has expired, come back, or been released or withdrawn.
  | done     // Your last accepted ACK had that task and that span.
  | full     // A quota has been reached.
