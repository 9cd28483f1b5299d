// Matches an operator's commands with the operations that they asked for.
import ./breakers { Limits, Role }
import ./leftovers { Leftover, in_leftovers }
import ./movements { Kind, Movement, in_movements }
import ./readings { Reading, in_readings }

table asks_for(role: Role, kind: Kind) -> Bool {
  :open_command  | :opening => true
  :close_command | :closing => true
  _              | _        => false
}

// A status line may show a command's contact on, but it doesn't say when the command was given.
fn is_command(reading: Reading) -> Bool { reading.is_on and reading.quality == :good }

fn answers(movement: Movement, command: Reading, limits: Limits) -> Bool {
  movement.command is none
    and asks_for(command.role, movement.kind)
    and 0s <= movement.start() - command.time <= limits.command_wait
}

// Whether the last of these lines that can be trusted has the contact on.
spec fn is_left_on(readings: [Reading], role: Role) -> Bool {
  last = readings.last() else return false
  if last.role == role and last.quality != :bad { return last.is_on }
  is_left_on(readings[..readings.size - 1], role)
}

// The command is one of the readings, and its contact wasn't on already.
spec fn is_fresh(command: Reading, readings: [Reading]) -> Bool {
  any at, reading in readings {
    reading == command and not is_left_on(readings[..at], reading.role)
  }
}

// Returns the readings that give a command.
fn given_commands(readings: [Reading], edit leftovers: List<Leftover>) -> List<Reading> {
  claim every n: Int {
    in_readings(result, n) + in_leftovers(leftovers, n)
      == in_readings(readings, n) + in_leftovers(old leftovers, n)
  }

  claim every command in result {
    command.is_on and command.quality == :good and is_fresh(command, readings)
  }

  // A bad line leaves `held_on` as it is, so that the repeat after a reconnection gives no command.
  var commands = List<Reading>(), held_on = Map<Role, Bool>()
  for at, reading in readings {
    invariant every role: Role {
      (held_on.get(role) == true) == is_left_on(readings[..at], role)
    }

    if is_command(reading) and held_on.get(reading.role) != true {
      commands.push(reading)
    } else {
      leftovers.push(Leftover { line: reading.line, reason: :idle_command })
    }

    if reading.quality != :bad { held_on[reading.role] = reading.is_on }
  }

  commands
}

pub spec fn was_ordered(movement: Movement, command: Reading, limits: Limits) -> Bool {
  command.quality == :good
    and command.is_on
    and (movement.kind, command.role) is (:opening, :open_command) | (:closing, :close_command)
    and command.time <= movement.start()
    and movement.start() - command.time <= limits.command_wait
}

// Gives each movement the latest command since the one before it began, if it answers that command.
// So a command is used up by the next movement, and can't explain an automatic one after that.
// `readings` are those of the command contacts. Both lists are in time order.
pub fn match_commands(
  edit moves: List<Movement>,
  readings: [Reading],
  limits: Limits,
  edit leftovers: List<Leftover>,
) {
  claim every n: Int {
    in_movements(moves, n) + in_leftovers(leftovers, n)
      == in_movements(old moves, n) + in_readings(readings, n) + in_leftovers(old leftovers, n)
  }

  // Nothing else about a movement changes.
  claim moves.size == (old moves).size
  claim every i, movement in moves { movement.is_same_motion((old moves)[i]) }

  // A movement only gains a command that was really given, for that direction, just before it.
  claim every i, movement in moves {
    if movement.command is some(command) and (old moves)[i].command is none {
      was_ordered(movement, command, limits) and is_fresh(command, readings)
    }
  }

  commands = given_commands(readings, edit leftovers)
  spec idle = leftovers
  var next_move = 0
  for at, command in commands {
    invariant every n: Int {
      in_movements(moves, n) + in_leftovers(leftovers, n)
        == in_movements(old moves, n) + in_readings(commands[..at], n) + in_leftovers(idle, n)
    }

    while next_move < moves.size and moves[next_move].start() < command.time { next_move += 1 }

    if moves.get(next_move) is some(movement)
        and answers(movement, command, limits)
        and not (commands.get(at + 1) is some(later) and later.time <= movement.start()) {
      moves[next_move].command = command
    } else {
      leftovers.push(Leftover { line: command.line, reason: :unused_command })
    }
  }
}
