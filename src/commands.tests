import random
import ./condense { Condensed }
import ./episodes { Outcome }
import ./leftovers { Reason }
import ./testing/fixtures { at, blinks, closes, condensed, log_of, opens, outcomes, outline }
import ./testing/noise { Step, condense_steps, noise }

// North has 2 s to answer a command. By the log's end, every other limit has run out too.
fn run(script: Str) -> Condensed { condensed(log_of(script), at(1_000_000)) }

test "a planned operation's episode has its command" {
  result = run("0 OPEN ON; {opens(100)} 300 OPEN OFF; 5000 CLOSE ON; {closes(5100)}")
  expect outline(result) == [(Outcome.planned_open, [1, 2, 3]), (Outcome.planned_close, [5, 6, 7])]
  expect result.leftovers[0] == Leftover { line: 4, reason: :idle_command }
}

test "the breaker has to start moving within the wait, and not before the command" {
  expect outcomes("1000 OPEN ON; {opens(each(1000, 3000))}") == [:planned_open]
  expect outcomes("1000 OPEN ON; {opens(each(999, 3001))}") == [:no_reclose]
}

test "a command in the movement's first millisecond is in time, whichever line comes first" {
  expect outcomes("1000 A OFF; 1000 OPEN ON; 1040 B ON") == [:planned_open]
}

test "a command that's repeated after a lost link doesn't hide a lockout" {
  lockout = opens(9100) + closes(9600) + opens(9700)
  expect outcomes("0 OPEN ON; 5000 OPEN ON BAD; 9000 OPEN ON; {lockout}") == [:lockout]
}

test "a line that repeats a bad one gives no command" {
  earlier = each("", "0 OPEN OFF STATUS;", "0 OPEN OFF BAD;")
  between = each("", "6000 OPEN OFF BAD;")
  lockout = opens(9100) + closes(9600) + opens(9700)
  expect outcomes("{earlier} 5000 OPEN ON BAD; {between} 9000 OPEN ON; {lockout}") == [:lockout]
}

test "a contact that a bad line showed on can give a command once it's seen off" {
  off = "6000 OPEN OFF {each("GOOD", "STATUS")}"
  expect outcomes("5000 OPEN ON BAD; {off}; 9000 OPEN ON; {opens(9100)}") == [:planned_open]
}

test "a contact that was off before a lost link can give a command after it" {
  expect outcomes("0 OPEN OFF; 5000 OPEN OFF BAD; 9000 OPEN ON; {opens(9100)}") == [:planned_open]
}

test "only a good line that turns the right contact on is a command" {
  line = each("OPEN ON STATUS", "OPEN ON BAD", "OPEN OFF", "CLOSE ON")
  expect outcomes("0 {line}; {opens(100)}") == [:no_reclose]
}

test "a command that's repeated after a reconnection isn't given again" {
  expect outcomes("0 OPEN ON; 9000 OPEN ON; {opens(9100)}") == [:no_reclose]
}

test "a command doesn't outlive the next movement" {
  expect outcomes("0 CLOSE ON; {opens(100)} {closes(600)}") == [:reclosed]
  expect outcomes("0 OPEN ON; {opens(100)} {closes(600)} {opens(900)}")
    == [:planned_open, :closed, :no_reclose]
}

test "only the latest command counts" {
  result = run("0 OPEN ON; 10 OPEN OFF; 20 OPEN ON; {opens(100)}")
  expect result.episodes.map(episode => episode.lines) == [[3, 4, 5]]
  expect result.leftovers[0].reason == Reason.unused_command
  expect outcomes("0 OPEN ON; 20 CLOSE ON; {opens(100)}") == [:no_reclose]
}

test "a flicker doesn't use up a command" {
  expect outcomes("0 OPEN ON; {blinks(100)} {opens(500)}") == [:flicker, :planned_open]
}

test "an operator's closing is never an automatic attempt" {
  expect outcomes("{opens(0)} 20000 CLOSE ON; {closes(20_040)}") == [:interrupted, :planned_close]
  expect outcomes("{opens(0)} 20000 CLOSE ON; {closes(20_041)}") == [:no_reclose, :planned_close]
}

test "an operator's opening is never a lockout" {
  expect outcomes("{opens(0)} {closes(500)} 9000 OPEN ON; {opens(9100)}")
    == [:interrupted, :planned_open]
}

test "only the movement after first status lines may be an attempt, and not on command" {
  (found_open, work) = ("100 A OFF STATUS; 100 B ON STATUS;", closes(300) + "900 OPEN ON;")
  expect outcomes("{found_open} {each(0, 200)} CLOSE ON; {work} {opens(1000)} {closes(1500)}")
    == [:planned_close, :planned_open, :closed]
}

test "a fault just after a planned closing is an episode of its own" {
  expect outcomes("0 CLOSE ON; {closes(100)} {opens(200)}") == [:planned_close, :no_reclose]
}

test "a lost link to a command's contact changes no episode" (seed: u32, is_marked: Bool) {
  // At each line of A or B, both command contacts go bad, and are then repeated as they were.
  steps = noise(seed, false)
  var lost_links = List<Step>()
  for index, step in steps {
    if step.contact is "OPEN" | "CLOSE" { continue }
    for contact in ["OPEN", "CLOSE"] {
      own = steps[..index].filter(s => s.contact == contact)
      last = own.last_where(s => s.is_on or s.mark != "BAD") else continue
      lost_links.push(Step { ..last, ms: step.ms, mark: "BAD" })
      lost_links.push(Step { ..last, ms: step.ms, mark: if is_marked { "STATUS" } else { "GOOD" } })
    }
  }

  expect condense_steps(steps + lost_links).episodes == condense_steps(steps).episodes
}

test "a line that only repeats a command's state makes no switching planned" (seed: u32) {
  // Many lines are bad, and at each line of A or B, both command contacts repeat their last state.
  var rng = random.new(seed), steps = List<Step>(), repeats = List<Step>()
  for step in noise(seed, false) {
    is_command = step.contact is "OPEN" | "CLOSE"
    steps.push(if is_command and rng.below(2) == 0 { Step { ..step, mark: "BAD" } } else { step })
    if is_command { continue }
    for contact in ["OPEN", "CLOSE"] {
      last = steps.last_where(s => s.contact == contact) else continue
      if last.is_on { repeats.push(Step { ..last, ms: step.ms, mark: "GOOD" }) }
    }
  }

  expect condense_steps(steps + repeats).episodes == condense_steps(steps).episodes
}
