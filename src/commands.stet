// Matches an operator's commands with the operations that they asked for.
import ./breakers { Limits, Role }
import ./leftovers { Leftover }
import ./movements { Kind, Movement }
import ./readings { Reading }

table asks_for(role: Role, kind: Kind) -> Bool {
  :open_command  | :opening => true
  :close_command | :closing => true
  _              | _        => false
}

// A status line may show a command's contact on, but it doesn't say when the command was given.
fn is_command(reading: Reading) -> Bool { reading.is_on and reading.quality == :good }

fn answers(movement: Movement, command: Reading, limits: Limits) -> Bool {
  asks_for(command.role, movement.kind)
    and 0s <= movement.start() - command.time <= limits.command_wait
}

// Gives each movement the latest command since the one before it began, if it answers that command.
// So a command is used up by the next movement, and can't explain an automatic one after that.
// `readings` are those of the command contacts. Both lists are in time order.
pub fn match_commands(
  edit moves: List<Movement>,
  readings: [Reading],
  limits: Limits,
  edit leftovers: List<Leftover>,
) {
  var commands = List<Reading>()
  for reading in readings {
    if is_command(reading) {
      commands.push(reading)
    } else {
      leftovers.push(Leftover { line: reading.line, reason: :idle_command })
    }
  }

  var next = 0
  for edit movement in moves {
    while next < commands.size and commands[next].time <= movement.start() {
      command = commands[next]
      next += 1
      is_latest = next == commands.size or commands[next].time > movement.start()
      if is_latest and answers(movement, command, limits) {
        movement.command = command
      } else {
        leftovers.push(Leftover { line: command.line, reason: :unused_command })
      }
    }
  }

  for command in commands[next..] {
    leftovers.push(Leftover { line: command.line, reason: :unused_command })
  }
}
