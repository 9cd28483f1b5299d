const sample = "2027-01-08 03:14:07.120 CB101 52A            OFF GOOD"

test "a line is read by its columns" {
  entry = parse_line(sample) else panic("the sample is valid")
  expect format_time(entry.time) == "2027-01-08 03:14:07.120"
  expect (entry.contact, entry.is_on, entry.quality) == ("CB101 52A", false, Quality.good)
}

test "every state and mark is read" {
  expect parse_line(sample.replace("OFF", "ON "))?.is_on == true
  expect parse_line(sample.replace("GOOD", "STATUS"))?.quality == :status
  expect parse_line(sample.replace("GOOD", "BAD"))?.quality == :bad
}

test "a remark is ignored, whatever its encoding" {
  expect parse_line(concat([sample, "   caf", [0xe9]])) == parse_line(sample)
}

test "a name may fill its column, and no more" {
  line = sample.replace("CB101 52A           ", "ABCDEFGHIJKLMNOPQRST")
  expect parse_line(line)?.contact == "ABCDEFGHIJKLMNOPQRST"
  expect parse_line(line.replace("T OFF", "TUOFF")) is none
}

test "a damaged line is refused" {
  (right, wrong) = each(
    ("01-08", "02-30"),
    ("03:14", "24:14"),
    (".120", "    "),
    (".120 ", ".1205"),
    ("CB101 52A", "         "),
    ("52A ", "52A"),
    ("OFF", "off"),
    ("GOOD", "FINE"),
    ("GOOD", "STATUSES"),
  )
  expect parse_line(sample.replace(right, wrong)) is none
}

test "a line that was cut short is refused" {
  expect parse_line(sample[..each(0..sample.size)]) is none
}

test "a line that runs into another is refused, wherever it was cut" {
  first = "{sample}   a remark"
  joint = each("", " ", "\r", "\u{0}")
  expect parse_line(concat([first[..each(1..=first.size)], joint, each(sample, first)])) is none
}

test "a log whose lines end in a bare CR is refused" {
  last = sample.replace("GOOD", each("GOOD", "STATUS", "BAD"))
  expect parse_line("{sample}{" ".repeat(each(0..8))}\r{last}\r") is none
}

test "a remark may have a time, a state or a stray CR at its end" {
  remark = each("received 2027-01-08 03:20:00.000 from the recorder, and was ON GOOD before", "x\r")
  expect parse_line("{sample}   {remark}") == parse_line(sample)
}
