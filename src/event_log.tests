const sample = "2027-01-08 03:14:07.120 CB101 52A            OFF GOOD"

test "a line is read by its columns" {
  entry = parse_line(sample) else panic("the sample is valid")
  expect format_time(entry.time) == "2027-01-08 03:14:07.120"
  expect (entry.contact, entry.is_on, entry.quality) == ("CB101 52A", false, Quality.good)
}

test "every state and mark is read" {
  expect parse_line(sample.replace("OFF", "ON "))?.is_on == true
  expect parse_line(sample.replace("GOOD", "STATUS"))?.quality == :status
  expect parse_line(sample.replace("GOOD", "BAD"))?.quality == :bad
}

test "a remark is ignored, whatever its encoding" {
  expect parse_line(concat([sample, "   caf", [0xe9]])) == parse_line(sample)
}

test "a name may fill its column, and no more" {
  line = sample.replace("CB101 52A           ", "ABCDEFGHIJKLMNOPQRST")
  expect parse_line(line)?.contact == "ABCDEFGHIJKLMNOPQRST"
  expect parse_line(line.replace("T OFF", "TUOFF")) is none
}

test "a damaged line is refused" {
  (right, wrong) = each(
    ("01-08", "02-30"),
    ("03:14", "24:14"),
    (".120", "    "),
    (".120 ", ".1205"),
    ("CB101 52A", "         "),
    ("52A ", "52A"),
    ("OFF", "off"),
    ("GOOD", "FINE"),
    ("GOOD", "STATUSES"),
  )
  expect parse_line(sample.replace(right, wrong)) is none
}

test "a line that was cut short is refused" {
  expect parse_line(sample[..each(0..sample.size)]) is none
}
