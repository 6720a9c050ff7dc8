// Why a line was rejected. The client gets "ERR" and the case's name.
pub type Rejection =
  | unknown   // There's no such command.
  | bad       // An argument is missing, extra, misplaced, malformed or out of range.
  | rising    // The model's radio draws more in a stage of its tail than it did before.
  | missing   // There's no such run, model or charged app, or the connection has no run open.
  | gap       // An earlier event of the run hasn't been saved.
  | conflict  // The run has a different event with that number. The connection's run is closed.
  | past      // The event's time is before that of the one before it.
  | busy      // Other reports have kept the server busy for too long. Try again.
  | memory    // The server hasn't the memory for this report.
  | full      // A quota has been reached.
