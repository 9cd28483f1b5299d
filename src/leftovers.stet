// The lines that belong to no episode.

pub type Reason =
  | malformed  // It isn't in the log's format.
  | blank
  | before_start      // It's earlier than the time that the user gave for the report's start.
  | after_end         // It's later than the time that the user gave for the log's end.
  | unlisted_contact  // The table doesn't have its contact.
  | repeat            // It says nothing new.
  | first_status      // It only gives the position that the breaker started in.
  | unused_command    // No operation answered this command.
  | idle_command      // A command's contact went off, or only reported its state.

// Lines are numbered from 1.
pub data Leftover { line: Int, reason: Reason }

// How many of these leftovers are the line numbered n.
pub spec fn in_leftovers(leftovers: [Leftover], n: Int) -> Int {
  leftovers.count(leftover => leftover.line == n)
}

pub fn set_aside(lines: [Int], reason: Reason, edit leftovers: List<Leftover>) {
  claim every n: Int {
    in_leftovers(leftovers, n) == in_leftovers(old leftovers, n) + lines.count_of(n)
  }

  for line in lines { leftovers.push(Leftover { line, reason }) }
}
