// The command: it reads the table and the log, and prints the report.
import cli
import io
import system
import ./breakers { InvalidTable, Table, parse_limit }
import ./condense { Condensed, condense }
import ./event_log
import ./report
import ./shift { condense_shift }

// A time as the log writes it.
data LogTime { moment: Moment }

LogTime is Shown {
  fn text(self) -> Text { event_log.format_time(@moment) }
}

LogTime is FromText {
  misfit = "must be a time such as '2027-01-08 06:00'"

  fn read(text: Str) -> LogTime? { LogTime { moment: try event_log.parse_time(text) } }
}

// A length of time as the table writes it.
data Limit { duration: Duration }

Limit is Shown {
  fn text(self) -> Text { "{@duration}" }
}

Limit is FromText {
  misfit = "must be a length of time, such as 30s or 5m"

  fn read(text: Str) -> Limit? { Limit { duration: try parse_limit(text) } }
}

// Condenses a substation's log of contact changes into one record for each episode.
// For one shift's report, add --from '2027-01-08 06:00' --until '2027-01-08 14:00'.
// It includes any episode or outage that was still going on or undecided when the shift began.
data Options {
  table: cli.File,       // the CSV file of breakers, their contacts and their timing limits
  log: cli.FileOrDash?,  // the event log, or else standard input
  from: LogTime?,        // when the report starts, leaving out what was over before then
  until: LogTime?,       // when the log ends, such as '2027-01-08 06:00', or else its latest time
  outages: Limit?,       // also report outages, which are sustained if they last longer than this
  json: Bool,            // print a line of JSON for each record
}
  where not (from is some(start) and until is some(end) and start.moment > end.moment),
    "--from is later than --until"

Options is cli.Cli {
  table as "TABLE",
  log as "LOG",
  from as "--from TIME",
  until as "--until TIME",
  outages as "--outages LIMIT"
}

const exit_malformed_lines = 1
const exit_bad_input = 2
const exit_lost_output = 3

fn read_and_condense(options: Options) -> Condensed {
  table = Table.parse(io.read_text(options.table.path()))
  var lines = List<List<u8>>()
  io.reader_or_stdin(options.log?.path()).each_line(line => lines.push(line))
  (until, limit) = (options.until?.moment, options.outages?.duration)
  from = options.from else return condense(table, lines, until, limit)
  condense_shift(table, lines, from.moment, until, limit)
}

fn complain(exit_code: u8, message: Str) -> u8 {
  io.report(exit_code, "condense: {system.unquoted_line(message)}")
}

fn main() -> u8 {
  options = cli.read<Options>("condense") catch e { return cli.report(e) }
  condensed = read_and_condense(options) catch e {
    return match e {
      InvalidTable(invalid) => complain(exit_bad_input, "in the table: {invalid.message}")
      io.Error(reason) => complain(exit_bad_input, "{reason}")
    }
  }

  output = if options.json { report.as_json_lines(condensed) } else { report.as_tables(condensed) }
  io.with_stdout(add => add(output)) catch e {
    return complain(exit_lost_output, "the output is incomplete: {e}")
  }

  // A line that couldn't be read may have been a change, so the report mustn't look complete.
  malformed = condensed.leftovers.filter(leftover => leftover.reason == :malformed)
  first = malformed.first() else return 0
  count = malformed.size.with_noun("malformed line", "malformed lines")
  complain(exit_malformed_lines, "{count}, starting at line {first.line}")
}
