// The lines that belong to no episode.

pub type Reason =
  | malformed  // It isn't in the log's format.
  | blank
  | after_end         // It's later than the time that the user gave for the log's end.
  | unlisted_contact  // The table doesn't have its contact.
  | repeat            // It says nothing new.
  | first_status      // It only gives the position that the breaker started in.
  | unused_command    // No operation answered this command.
  | idle_command      // A command's contact went off, or only reported its state.

// Lines are numbered from 1.
pub data Leftover { line: Int, reason: Reason }
