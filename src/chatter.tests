// Generated chatter and blinks, which have to leave a breaker's operations alone.
import random
import ./testing/fixtures { at, condensed, table_text }
import ./testing/movement_model { news_in, position_at }
import ./testing/noise { Step, condense_steps, log_of_steps, noise }

test "one contact alone makes no operation" (seed: u32, other_is_on: Bool) {
  other = Step { ms: 0, contact: "B", is_on: other_is_on, mark: "STATUS" }
  steps = noise(seed, true).filter(step => step.contact != "B")
  expect condense_steps([other] + steps).episodes.all(e => e.openings + e.closings == 0)
}

// These reach from below North's time to settle to above its travel time.
type GapMs = Int where 0 <= it <= 200
type ChatterChanges = Int where 2 <= it <= 8

test "chatter is told by the table's own limits" (seed: u32, gap: GapMs, least: ChatterChanges) {
  var rng = random.new(seed), steps = List<Step>(), ms = 1000
  for change in 0..40 {
    ms += max(1, [5, gap / 2, gap, gap + 1, 100][rng.below(5)])
    steps.push(Step { ms, contact: "A", is_on: change % 2 == 1, mark: "GOOD" })
  }

  steps.push(Step { ms: 0, contact: "B", is_on: false, mark: "STATUS" })
  for episode in condense_steps(steps, table_text.replace("1s,6", "{gap}ms,{least}")).episodes {
    times = episode.lines.map(line => steps[line - 1].ms)
    waits = List.filled_by(times.size - 1, i => times[i + 1] - times[i])
    has_burst = waits.split_where(wait => wait > gap).any(burst => burst.size + 1 >= least)
    if waits.any(wait => wait > max(gap, 100)) {
      expect episode.outcome == :unknown  // The contact stuck, for longer than the travel time too.
    } else {
      expect (episode.outcome == :chatter) == has_burst
    }
  }
}

// Each contact blinks up to four times, in any rhythm, for less than `settle_ms` each time. It's
// all over within 12 times that.
fn blinks_at_rest(edit rng: random.Rng, start: Int, is_open: Bool, settle_ms: Int) -> List<Step> {
  var blinks = List<Step>()
  for (contact, rests_on) in [("A", not is_open), ("B", is_open)] {
    var ms = start
    for _ in 0..rng.below(5) {
      ms += rng.below(2 * settle_ms)
      blinks.push(Step { ms, contact, is_on: not rests_on, mark: "GOOD" })
      ms += rng.below(settle_ms)
      blinks.push(Step { ms, contact, is_on: rests_on, mark: "GOOD" })
    }
  }

  blinks
}

test "blinks on a breaker that's at rest change no verdict and no outage" (seed: u32) {
  // In the second table, a position takes longer to settle than a flicker may otherwise pause.
  (table, settle_ms) = each(
    (table_text, 10),
    (table_text.replace("10ms,100ms,20s,1m,2s,1s", "60ms,40ms,20s,1m,2s,20ms"), 60),
  )
  steps = [("A", true), ("B", false)].map(((contact, is_on)) => {
    Step { ms: -1000, contact, is_on, mark: "STATUS" }
  }) + noise(seed, true)

  (news, end_ms) = (news_in(steps), steps[steps.size - 1].ms + 90_000)

  var rng = random.new(seed), blinks = List<Step>()
  for index, step in news {
    position = position_at(steps, at(step.ms)) else continue
    room = (news.get(index + 1)?.ms else end_ms) - step.ms - 14 * settle_ms
    if room <= 0 { continue }
    start = step.ms + settle_ms + rng.below(room)
    blinks.append(blinks_at_rest(edit rng, start, position == :open, settle_ms))
  }

  [quiet, shaken] = [steps, steps + blinks].map(lines => {
    result = condensed(log_of_steps(lines), at(end_ms), table, 5m)
    verdicts =
      result.episodes.filter(e => e.openings + e.closings > 0 or e.outcome == :unseen_change)
    (verdicts, result.breakers)
  }) else panic("there are two logs")

  expect shaken == quiet
}
