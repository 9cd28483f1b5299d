// What the tests of several modules share.
import ../breakers { Limits, Table }
import ../condense { Condensed, condense }
import ../episodes { Episode, Outcome }
import ../event_log
import ../outages { BreakerOutages }
import ../readings { Reading }

pub const table_text = """
  breaker,a_contact,b_contact,open_command,close_command,settle,travel,reclose_wait,reclaim,command_wait,chatter_gap,chatter_changes
  North,A,B,OPEN,CLOSE,10ms,100ms,20s,1m,2s,1s,6
  South,SA,SB,,,5ms,150ms,5s,10s,3s,500ms,4
  """

// A time in the tests, in milliseconds after the start of 1970.
pub fn at(ms: Int) -> Moment { Moment.from_ms(ms) }

// Reads a script such as "0 A OFF; 40 B ON STATUS", in which each step has a time in milliseconds,
// a contact, a state and, unless it's GOOD, a quality mark. Returns a log with a line for each.
pub fn log_of(script: Str) -> List<Text> {
  script.split(';').filter(step => not step.is_blank()).map(step => {
    [ms, contact, state, ..] = step.words().list() else panic("a step has three words or four")
    time = event_log.format_time(at(ms.to_int() else panic("a step begins with its time")))
    "{time} {contact.pad_end(20)} {state.pad_end(3)} {step.words().get(3) else "GOOD"}"
  })
}

// The readings of a script about the breaker North.
pub fn readings_of(script: Str) -> List<Reading> {
  contacts = Table.parse(table_text).contacts
  var readings = List<Reading>()
  for index, line in log_of(script) {
    entry = event_log.parse_line(line) else panic("the script is valid")
    contact = contacts.get(entry.contact) else panic("the script's contacts are in the table")
    readings.push(Reading {
      line: index + 1,
      time: entry.time,
      role: contact.role,
      is_on: entry.is_on,
      quality: entry.quality,
    })
  }

  readings
}

pub fn north_limits() -> Limits { Table.parse(table_text).breakers[0].limits }

pub fn condensed(
  log: [Text],
  until: Moment? = none,
  table: Str = table_text,
  outage_limit: Duration? = none,
) -> Condensed {
  condense(Table.parse(table), log.map(line => copy line.bytes), until, outage_limit)
}

// The episodes of a script, in a log that by default goes on until every limit has run out.
pub fn episodes_of(script: Str, end_ms: Int = 1_000_000) -> List<Episode> {
  condensed(log_of(script), at(end_ms)).episodes
}

pub fn outcomes(script: Str, end_ms: Int = 1_000_000) -> List<Outcome> {
  episodes_of(script, end_ms).map(episode => episode.outcome)
}

// Each episode's outcome and lines.
pub fn outline(result: Condensed) -> List<(Outcome, List<Int>)> {
  result.episodes.map(episode => (episode.outcome, episode.lines))
}

pub fn north_row(result: Condensed) -> BreakerOutages {
  (result.breakers else panic("outages were asked for"))[0]
}

// Each of these scripts for North is over 40 ms after it begins.
pub fn opens(ms: Int) -> Text { "{ms} A OFF; {ms + 40} B ON;" }
pub fn closes(ms: Int) -> Text { "{ms} B OFF; {ms + 40} A ON;" }
pub fn blinks(ms: Int) -> Text { "{ms} A OFF; {ms + 40} A ON;" }
