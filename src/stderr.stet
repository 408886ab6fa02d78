// What the command says in its own name on standard error.

pub fn say(message: LogLine) { Log.line("dawn-caller: {message}") }
