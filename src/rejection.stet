// Why a line was rejected. The client gets "ERR" and the case's name.
pub type Rejection =
  | unknown  // There's no such command.
  | bad      // An argument is missing, extra, malformed or out of range.
  | rising   // The model's radio draws more in a stage of its tail than it did before.
  | full     // A quota has been reached.
