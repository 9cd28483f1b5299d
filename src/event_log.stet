// The log's format: one change of one contact on each line, in fixed columns.
//
//   2027-01-08 03:14:07.120 CB101.52A            OFF GOOD   any remark
import time

// A field's place in a line, counted in bytes from 0.
table Field | start: Size | width: Size {
  time      | 0           | 23
  contact   | 24          | 20
  state     | 45          | 3
  quality   | 49          | 6
}

pub const max_contact_bytes = Field.contact.width
const remark_start = Field.quality.start + Field.quality.width + 1

pub type Quality =
  | good    // The contact was seen to change at this time.
  | status  // The contact was found in this state, as after a reconnection.
  | bad     // The state can't be trusted.

pub data Entry { time: Moment, contact: Str, is_on: Bool, quality: Quality }

// Reads a date and a time of day, such as "2027-01-08 03:14:07.120".
pub fn parse_time(text: [u8]) -> Moment? {
  (date, time_of_day) = text.cut(' ')
  (try time.Date.parse(date)).at(try time.TimeOfDay.parse(try time_of_day))
}

pub fn format_time(moment: Moment) -> Text {
  time.format_ms(moment).replace("T", " ").trim_suffix("Z")
}

// Returns the field without its padding. It's none if the field runs into the next column, since
// a name that was cut off there could be mistaken for another.
fn Field.read(self, line: [u8]) -> Str? {
  end = min(@start + @width, line.size)
  if line.get(end) is some(separator) and separator != ' ' { return none }
  (try line.slice(@start, end)).trim().utf8()
}

table parse_state(word: Str) -> Bool? {
  "ON"  => true
  "OFF" => false
  else  => none
}

table parse_quality(word: Str) -> Quality? {
  "GOOD"   => :good
  "STATUS" => :status
  "BAD"    => :bad
  else     => none
}

fn parse_fields(line: [u8]) -> Entry? {
  stamp = try Field.time.read(line)
  contact = try Field.contact.read(line)
  if stamp.size != Field.time.width or contact.is_empty() { return none }

  Entry {
    time: try parse_time(stamp),
    contact,
    is_on: try parse_state(try Field.state.read(line)),
    quality: try parse_quality(try Field.quality.read(line)),
  }
}

// If a line's ending was lost, or was a bare CR, the next line would vanish into its remark.
fn hides_another_line(line: [u8]) -> Bool {
  remark = line.slice(remark_start, line.size) else return false
  for at, byte in remark.trim_end() {
    if byte == '\r' or (byte.is_digit() and parse_fields(remark[at..]) is not none) { return true }
  }

  false
}

// Returns none if the line isn't in the log's format.
pub fn parse_line(line: [u8]) -> Entry? {
  if hides_another_line(line) { none } else { parse_fields(line) }
}
