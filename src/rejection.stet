// Why a line was rejected. README.md tells users what to do about each.
pub type Rejection =
  | unknown   // There's no such command.
  | long      // The line has too many bytes.
  | bad       // An argument is missing, extra, misplaced, malformed or out of range.
  | rising    // The model's radio draws more in a stage of its tail than it did before.
  | missing   // There's no such run, model or charged app, or the connection has no run open.
  | gap       // An earlier event of the run hasn't been saved.
  | conflict  // The run has a different event with that number. The connection's run is closed.
  | past      // The event's time is before that of the one before it.
  | busy      // A report has waited too long for its turn, or there's no room for a connection.
  | memory    // The server hasn't the memory for this report.
  | full      // A quota has been reached.
  | down      // The store failed, so a write may or may not have been saved.

pub fn Rejection.reply(self) -> Text { "ERR {@name}" }

// After an unknown or a long line, the client may be speaking another protocol, so its later lines
// mustn't run as commands. After the store fails, it has to ask again what was saved.
pub fn Rejection.closes_connection(self) -> Bool { self is :unknown | :long | :down }
