// Logs of North's contacts that are drawn at random, of which the rules still have to hold.
import random
import ../condense { Condensed }
import ./fixtures { condensed, log_of, table_text }

// Noise pauses for about as long as each of North's limits, and mostly has good changes of A and B.
const pauses = [1, 9, 10, 40, 40, 40, 100, 101, 1000, 2000, 20_000, 20_001, 60_000, 60_001]
const contacts = ["A", "B", "A", "B", "A", "B", "OPEN", "CLOSE"]

pub data Step { ms: Int, contact: Text, is_on: Bool, mark: Text }

pub fn noise(seed: u32, allow_ties: Bool) -> List<Step> {
  var rng = random.new(seed), steps = List<Step>(), ms = 0, on = Set.of(["A"])
  for _ in 0..rng.below(80) {
    // Most movements are completed in time, or hardly any log would have a clean reclosure.
    completes = on.has("A") == on.has("B") and rng.below(4) > 0
    pause = if completes { 40 } else { pauses[rng.below(pauses.size)] }
    if not allow_ties or rng.below(4) > 0 { ms += pause }

    other = if steps.last()?.contact == "A" { "B" } else { "A" }
    contact = if completes { other } else { contacts[rng.below(contacts.size)] }
    is_on = on.has(contact) == (rng.below(10) == 0)
    if is_on { on.add(contact) } else { _ = on.swap_remove(contact) }
    mark = match rng.below(20) {
      0 => "BAD"
      1 => "STATUS"
      else => "GOOD"
    }

    steps.push(Step { ms, contact, is_on, mark })

    // The contact bounces faster than the recorder's clock ticks.
    while allow_ties and rng.below(4) == 0 {
      if on.has(contact) { _ = on.swap_remove(contact) } else { on.add(contact) }
      steps.push(Step { ms, contact, is_on: on.has(contact), mark: "GOOD" })
    }
  }

  steps
}

pub fn log_of_steps(steps: [Step]) -> List<Text> {
  lines = steps.map(s => "{s.ms} {s.contact} {if s.is_on { "ON" } else { "OFF" }} {s.mark}")
  log_of(lines.join(";"))
}

pub fn condense_steps(
  steps: [Step],
  table: Str = table_text,
  limit: Duration? = none,
) -> Condensed {
  condensed(log_of_steps(steps), table: table, outage_limit: limit)
}

// The steps from some point on, as a recorder sends them again, perhaps as status lines.
pub fn replay_of(steps: [Step], skip: u8, as_status: Bool) -> List<Step> {
  again = steps[Int(skip) % (steps.size + 1)..]
  again.map(step => if as_status and step.mark == "GOOD" {
    Step { ..step, mark: "STATUS" }
  } else {
    step
  })
}

// A status line with the time of a good one may be its copy, which the models can't tell. So if
// this noise has ties, its status lines become good ones.
pub fn noise_for_models(seed: u32, has_ties: Bool) -> List<Step> {
  noise(seed, has_ties).map(step => if has_ties and step.mark == "STATUS" {
    Step { ..step, mark: "GOOD" }
  } else {
    step
  })
}
