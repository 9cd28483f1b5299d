// These tests run the real main on a simulated machine.
import server/scenarios { CommandResult, run_command, write_file }
import ./testing/fixtures { log_of, table_text }

fn log_text() -> Text {
  log_of("0 A OFF; 40 B ON; 45 B ON STATUS; 500 B OFF; 540 A ON; 99000 X ON").join("\n")
}

const expected = """
  START                    BREAKER  OUTCOME   SECONDS  OPENINGS  CLOSINGS  POSITION  LINES
  1970-01-01 00:00:00.000  North    reclosed    0.540         1         1  closed    1-2,4-5

  LEFTOVER          COUNT  LINES
  unlisted_contact      1  6
  repeat                1  3

  """

fn with_tool(scene: fn()) {
  scenarios.run(main, autostart: false, files: [("table", table_text), ("log", log_text())], scene)
}

test "the log comes from a file or from standard input" with scenarios {
  with_tool(() => {
    expect run_command("table log") == CommandResult { stdout: expected }
    expect run_command("table", input: log_text()) == CommandResult { stdout: expected }
    expect run_command("table -", input: log_text()) == CommandResult { stdout: expected }
  })
}

test "files saved on Windows read the same" with scenarios {
  with_tool(() => {
    write_file("table", "\u{feff}{table_text.replace("\n", "\r\n")}\r\n")
    write_file("log", "\u{feff}{log_text().replace("\n", "\r\n")}\r\n")
    expect run_command("table log") == CommandResult { stdout: expected }
  })
}

test "an empty log says so" with scenarios {
  with_tool(() => {
    expect run_command("table") == CommandResult { stdout: "No episodes.\n\nNo leftovers.\n" }
  })
}

test "malformed lines are listed, and the run exits with 1" with scenarios {
  with_tool(() => {
    expect run_command("table", input: concat(["\nnoise\n", [0xff, 0]])) == CommandResult {
      exit_code: 1,
      stdout: "No episodes.\n\nLEFTOVER   COUNT  LINES\nmalformed      2  2-3\nblank          1  1\n",
      stderr: "condense: 2 malformed lines, starting at line 2\n",
    }
  })
}

test "lines that ran together are malformed" with scenarios {
  input = log_of("0 A OFF; 40 B ON; 500 B OFF; 540 A ON").join(each("   remark", "   \r"))
  with_tool(() => {
    expect run_command("table", input: input) == CommandResult {
      exit_code: 1,
      stdout: "No episodes.\n\nLEFTOVER   COUNT  LINES\nmalformed      1  1\n",
      stderr: "condense: 1 malformed line, starting at line 1\n",
    }
  })
}

test "a missing file or a bad table exits with 2, and prints no report" with scenarios {
  with_tool(() => {
    expect run_command("table x")
      == CommandResult { exit_code: 2, stderr: "condense: \"x\": no such file or folder\n" }

    write_file("table", table_text.replace("South", "North"))
    expect run_command("table log") == CommandResult {
      exit_code: 2,
      stderr: "condense: in the table: breaker North: it's listed twice\n",
    }
  })
}

test "--until takes a time as the log writes it, or a shorter one" with scenarios {
  with_tool(() => {
    expect run_command("table log --until '1970-01-01 00:02'") == CommandResult { stdout: expected }
    expect run_command("table log --until '1970-01-01 00:01:00.539'").stdout.contains("unfinished")
    expect run_command("table log --until noon").exit_code == 2
  })
}

test "--json prints a record on each line" with scenarios {
  episode = `{"record":"episode","breaker":"North","start":"1970-01-01 00:00:00.000",`
    + `"end":"1970-01-01 00:00:00.540","seconds":0.540,"outcome":"reclosed",`
    + `"position":"closed","openings":1,"closings":1,"lines":[1,2,4,5]}`
  repeat = `{"record":"leftover","line":3,"reason":"repeat"}`
  unlisted = `{"record":"leftover","line":6,"reason":"unlisted_contact"}`
  with_tool(() => {
    expect run_command("table log --json")
      == CommandResult { stdout: "{episode}\n{repeat}\n{unlisted}\n" }
  })
}

test "--outages takes a length of time with its unit" with scenarios {
  limit = each("", "5", "-5m", "soon", "''", "--json")
  with_tool(() => {
    result = run_command("table log --outages {limit}")
    expect (result.exit_code, result.stdout) == (2, "") and result.stderr.contains("--outages")
  })
}

test "--outages adds two tables, and its limit may be zero" with scenarios {
  added = """
    BREAKER  START                    END                      KIND       SECONDS  DOUBT  OPENINGS
    North    1970-01-01 00:00:00.000  1970-01-01 00:00:00.540  sustained    0.540  0.000         1

    BREAKER  POSITION  MOMENTARY  SUSTAINED  UNKNOWN  SECONDS
    North    closed            0          1        0    0.540
    South    unknown           0          0        0    0.000
    """
  with_tool(() => {
    expect run_command("table log --outages 0s")
      == CommandResult { stdout: "{expected}\n{added}\n" }
  })
}

test "--outages says so if the table has no breakers" with scenarios {
  with_tool(() => {
    write_file("table", table_text.lines()[0])
    expect run_command("table --outages 5m")
      == CommandResult { stdout: "No episodes.\n\nNo leftovers.\n\nNo outages.\n\nNo breakers.\n" }
  })
}

test "--from takes a time that's no later than --until" with scenarios {
  rest = each("", "''", "06:00", "--json", "'2027-01-08 14:00:00.001' --until '2027-01-08 14:00'")
  with_tool(() => {
    result = run_command("table log --from {rest}")
    expect (result.exit_code, result.stdout) == (2, "") and result.stderr.contains("--from")
  })
}

test "--from may equal --until, and an inherited episode with no lines shows a dash"
    with scenarios {
  report = """
    START                    BREAKER  OUTCOME  SECONDS  OPENINGS  CLOSINGS  POSITION  LINES
    1970-01-01 00:00:01.000  North    unknown   59.000         0         0  unknown   -

    LEFTOVER      COUNT  LINES
    before_start      3  1-3

    """
  input = log_of("0 A ON STATUS; 0 B OFF STATUS; 1000 A OFF").join("\n")
  with_tool(() => {
    expect run_command("table --from '1970-01-01 00:01' --until '1970-01-01 00:01'", input: input)
      == CommandResult { stdout: report }
  })
}
