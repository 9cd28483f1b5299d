// The table of breakers: which contacts each one has, and its timing limits.
import csv
import time
import ./event_log

pub type Role =
  | a              // on when the breaker is closed
  | b              // on when the breaker is open
  | open_command   // on while an operator tells it to open
  | close_command  // on while an operator tells it to close

pub data Limits {
  settle: Duration,        // how long a position has to hold to count
  travel: Duration,        // the longest that a movement may take
  reclose_wait: Duration,  // the longest wait from an opening to an automatic attempt to close
  reclaim: Duration,       // how long it has to stay closed for an attempt to have succeeded
  command_wait: Duration,  // the longest wait from a command to the movement that it asked for
  chatter_gap: Duration,   // the longest pause within one spell of chatter
  chatter_changes: Int,    // the fewest changes that are called chatter
}

pub data Breaker { name: Text, limits: Limits }

// `breaker` is a position in the table's list.
pub data Contact { breaker: Size, role: Role }

pub type Table {
  pub readonly breakers: List<Breaker> = [],
  pub readonly contacts: Map<Text, Contact> = Map(),
}
  // An episode names its breaker, so no two may have the same name.
  claim every later in 0..@breakers.size {
    every earlier in 0..later { @breakers[earlier].name != @breakers[later].name }
  }

pub data InvalidTable { message: Text }

// The limits are read as text, so that a number without a unit is refused and not guessed at.
data Row {
  breaker: Text,
  a_contact: Text,
  b_contact: Text,
  open_command: Text?,
  close_command: Text?,
  settle: Text,
  travel: Text,
  reclose_wait: Text,
  reclaim: Text,
  command_wait: Text,
  chatter_gap: Text,
  chatter_changes: Int,
}

Row is csv.Csv

fn Row.invalid(self, problem: Str) -> InvalidTable {
  InvalidTable { message: "breaker {@breaker}: {problem}" }
}

// Reads a length of time with its unit, such as 100ms or 5m.
pub fn parse_limit(text: Str) -> Duration? {
  duration = try time.parse_duration(text)
  if duration >= 0s { duration } else { none }
}

fn Row.duration(self, column: Str, cell: Str) -> Duration {
  parse_limit(cell) else fail @invalid("{column} must be a length of time, such as 100ms or 30s")
}

fn Row.limits(self) -> Limits {
  if @chatter_changes < 2 { fail @invalid("chatter_changes must be at least 2") }

  Limits {
    settle: @duration("settle", @settle),
    travel: @duration("travel", @travel),
    reclose_wait: @duration("reclose_wait", @reclose_wait),
    reclaim: @duration("reclaim", @reclaim),
    command_wait: @duration("command_wait", @command_wait),
    chatter_gap: @duration("chatter_gap", @chatter_gap),
    chatter_changes: @chatter_changes,
  }
}

// Assigns a contact to the row's breaker, which is the next one to join the list.
fn Table.add_contact(edit self, row: Row, name: Str, role: Role) {
  if not 1 <= name.size <= event_log.max_contact_bytes {
    fail row.invalid("a contact's name must have 1 to {event_log.max_contact_bytes} bytes")
  }

  if @contacts.has(name) { fail row.invalid("the contact {name} is listed twice") }
  @contacts[name] = Contact { breaker: @breakers.size, role }
}

pub fn Table.parse(text: Str) -> Table fails InvalidTable {
  // The columns for commands are required too, or a misspelled one would hide all planned
  // switching.
  options = csv.RecordOptions { trim_cells: true }
  rows = csv.decode<Row>(text, ',', options) catch e { fail InvalidTable { message: "{e}" } }

  var parsed = Table {}, names = Set<Text>()
  for row in rows {
    if row.breaker.is_empty() { fail InvalidTable { message: "a breaker has no name" } }
    if names.has(row.breaker) { fail row.invalid("it's listed twice") }
    names.add(row.breaker)

    parsed.add_contact(row, row.a_contact, :a)
    parsed.add_contact(row, row.b_contact, :b)
    if row.open_command is some(name) { parsed.add_contact(row, name, :open_command) }
    if row.close_command is some(name) { parsed.add_contact(row, name, :close_command) }
    parsed.breakers.push(Breaker { name: row.breaker, limits: row.limits() })
  }

  parsed
}
