import ./testing/fixtures { table_text }

test "each breaker gets its own contacts and limits" {
  parsed = Table.parse(table_text)
  expect parsed.breakers.map(breaker => breaker.name) == ["North", "South"]
  expect parsed.breakers[1].limits == Limits {
    settle: 5ms,
    travel: 150ms,
    reclose_wait: 5s,
    reclaim: 10s,
    command_wait: 3s,
    chatter_gap: 500ms,
    chatter_changes: 4,
  }

  expect parsed.contacts == Map.of_pairs([
    ("A", Contact { breaker: 0, role: :a }),
    ("B", Contact { breaker: 0, role: :b }),
    ("OPEN", Contact { breaker: 0, role: :open_command }),
    ("CLOSE", Contact { breaker: 0, role: :close_command }),
    ("SA", Contact { breaker: 1, role: :a }),
    ("SB", Contact { breaker: 1, role: :b }),
  ])
}

test "cells may be padded" {
  expect Table.parse(table_text.replace(",", " , ")) == Table.parse(table_text)
}

test "a mistake in the table is named" {
  (right, wrong, message) = each(
    ("South", "North", "breaker North: it's listed twice"),
    ("South", "", "a breaker has no name"),
    ("SB", "SA", "breaker South: the contact SA is listed twice"),
    ("SB", "OPEN", "breaker South: the contact OPEN is listed twice"),
    ("SB", "", "breaker South: a contact's name must have 1 to 20 bytes"),
    ("SB", "ABCDEFGHIJKLMNOPQRSTU", "breaker South: a contact's name must have 1 to 20 bytes"),
    ("150ms", "150", "breaker South: travel must be a length of time, such as 100ms or 30s"),
    ("1m,", "-1m,", "breaker North: reclaim must be a length of time, such as 100ms or 30s"),
    ("1s,6", "1s,1", "breaker North: chatter_changes must be at least 2"),
  )
  expect Table.parse(table_text.replace(right, wrong)) fails InvalidTable { message }
}

test "a table that lacks a column or a cell is refused" {
  text = each(
    "",
    table_text.replace("reclaim", "reset"),
    table_text.replace("open_command", "open_comand"),
    table_text.replace(",6", ""),
  )
  expect Table.parse(text) fails InvalidTable { .. }
}
