// Why a request was rejected. The client gets "ERR" and the case's name.
pub type Rejection =
  | unknown  // There's no such command.
  | args     // It has the wrong number of arguments.
  | bad      // An argument is malformed or out of range.
  | outside  // A time is outside the recording.
  | exists   // An interview already has that name.
  | full     // A quota has been reached.
