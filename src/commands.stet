// Finds an operator's commands, and matches them with the operations that they asked for.
import ./breakers { Limits, Role }
import ./leftovers { Leftover, in_leftovers }
import ./movements { Kind, Movement, in_movements }
import ./readings { Reading, in_readings, without_repeats }
import ./timeline { command_lines, gives_command, may_be_on }

// A command is a good line that turns its contact on, when that wasn't already `held_on`. A status
// line may show the contact on, but it doesn't say when the command was given.
fn is_command(reading: Reading, held_on: Set<Role>) -> Bool {
  reading.is_on and reading.quality == :good and not held_on.has(reading.role)
}

// Returns the commands among a breaker's readings, and sets aside their contacts' other lines.
pub fn find_commands(
  log: [Reading],
  is_repeat: [Bool],
  edit leftovers: List<Leftover>,
) -> List<Reading> {
  require is_repeat.size == log.size
  claim every n: Int {
    in_readings(result, n) + in_leftovers(leftovers, n)
      == in_readings(command_lines(log), n) + in_leftovers(old leftovers, n)
  }

  claim every command in result {
    without_repeats(log, is_repeat).has(command) and gives_command(log, command)
  }

  var commands = List<Reading>(), held_on = Set<Role>()
  for at, reading in log {
    invariant every n: Int {
      in_readings(commands, n) + in_leftovers(leftovers, n)
        == in_readings(command_lines(log[..at]), n) + in_leftovers(old leftovers, n)
    }

    invariant every role in [Role.open_command, :close_command] {
      held_on.has(role) == may_be_on(log[..at], role)
    }

    if reading.role is :a | :b { continue }
    if is_repeat[at] {
      leftovers.push(Leftover { line: reading.line, reason: :repeat })
    } else if is_command(reading, held_on) {
      commands.push(reading)
    } else {
      leftovers.push(Leftover { line: reading.line, reason: :idle_command })
    }

    // A bad line can show the contact on but never off, so that no repeat after a reconnection is a
    // command. That goes for a bad line after another too, though it's listed as a repeat.
    if reading.is_on {
      held_on.add(reading.role)
    } else if reading.quality != :bad {
      _ = held_on.swap_remove(reading.role)
    }
  }

  commands
}

table asks_for(role: Role, kind: Kind) -> Bool {
  :open_command  | :opening => true
  :close_command | :closing => true
  _              | _        => false
}

fn answers(movement: Movement, command: Reading, limits: Limits) -> Bool {
  movement.command is none
    and asks_for(command.role, movement.kind)
    and 0s <= movement.start() - command.time <= limits.command_wait
}

spec fn was_ordered(movement: Movement, command: Reading, limits: Limits) -> Bool {
  (movement.kind, command.role) is (:opening, :open_command) | (:closing, :close_command)
    and command.time <= movement.start()
    and movement.start() - command.time <= limits.command_wait
}

// If the movement has a command, the log gave it, for that direction and just before.
pub spec fn has_true_command(movement: Movement, log: [Reading], limits: Limits) -> Bool {
  command = movement.command else return true
  was_ordered(movement, command, limits) and gives_command(log, command)
}

// The breaker did nothing in a flicker, or in first status lines, so a command waits through them.
fn uses_up(movement: Movement, command: Reading) -> Bool {
  movement.start() >= command.time and movement.kind is not :flicker | :first_status
}

// Gives each movement the latest command since the one before it began, if it answers that command.
// So a command is used up by the next movement, and can't explain an automatic one after that.
// Both lists are in time order.
pub fn match_commands(
  edit moves: List<Movement>,
  commands: [Reading],
  limits: Limits,
  edit leftovers: List<Leftover>,
) {
  claim every n: Int {
    in_movements(moves, n) + in_leftovers(leftovers, n)
      == in_movements(old moves, n) + in_readings(commands, n) + in_leftovers(old leftovers, n)
  }

  // Nothing else about a movement changes.
  claim moves.size == (old moves).size
  claim every i, movement in moves { movement.is_same_motion((old moves)[i]) }

  // A movement only gains one of these commands, which was for that direction, just before it.
  claim every i, movement in moves {
    if movement.command is some(command) and (old moves)[i].command is none {
      was_ordered(movement, command, limits) and commands.has(command)
    }
  }

  var next_move = 0
  for at, command in commands {
    while next_move < moves.size and not uses_up(moves[next_move], command) { next_move += 1 }

    if moves.get(next_move) is some(movement)
        and answers(movement, command, limits)
        and not (commands.get(at + 1) is some(later) and later.time <= movement.start()) {
      moves[next_move].command = command
    } else {
      leftovers.push(Leftover { line: command.line, reason: :unused_command })
    }
  }
}
