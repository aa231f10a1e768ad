// Warnings and refusals, which go to standard error.
import system

// Names from the input may be in `message`, so it's escaped, and can't forge a second line.
pub fn say(message: Str) { Log.line("sidewalks: {system.unquoted_line(message)}") }

// For a run that's ending. Returns its exit code.
pub fn give_up(exit_code: u8, message: Str) -> u8 {
  say(message)
  exit_code
}
