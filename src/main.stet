// Condenses a substation's log of contact changes into breaker operations.
import cli
import io
import ./event_log

// Lists the lines of a log that aren't in its format.
data Options { log: cli.FileOrDash? }

Options is cli.Cli { log as "LOG" }

fn main() -> u8 {
  options = cli.read<Options>("condense") catch e { return cli.report(e) }
  var number = 0
  io.reader_or_stdin(options.log?.path()).each_line(line => {
    number += 1
    if event_log.parse_line(line) is none { Console.print("line {number} is malformed") }
  }) catch e {
    return io.report(2, "condense: {e}")
  }

  0
}
