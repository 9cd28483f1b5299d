// What a breaker's lines say about its contacts at each moment, for claims to refer to. A `log`
// here is one breaker's readings in time order, repeats and all. Nothing in this file calls the
// code that it's used to judge.
part proofs/timeline

import ./breakers { Limits, Role }
import ./movements { Position }
import ./readings { Level, Reading }

pub spec fn in_time_order(log: [Reading]) -> Bool {
  every later in 0..log.size {
    every earlier in 0..later { log[earlier].time <= log[later].time }
  }
}

pub spec fn stated_level(reading: Reading) -> Level {
  match reading.quality {
    :good | :status => if reading.is_on { :on } else { :off }
    :bad => :untrusted
  }
}

// What the contact's last line says.
pub spec fn last_level(log: [Reading], role: Role) -> Level? {
  last = log.last() else return none
  if last.role == role { stated_level(last) } else { last_level(log[..log.size - 1], role) }
}

// What the contact's last line up to that time says.
pub spec fn level_by(log: [Reading], role: Role, time: Moment) -> Level? {
  last = log.last() else return none
  if last.role == role and last.time <= time { return stated_level(last) }
  level_by(log[..log.size - 1], role, time)
}

// Where the contact was before its first line, which only a good line shows.
pub spec fn level_at_first(log: [Reading], role: Role) -> Level {
  first = log.first_where(reading => reading.role == role) else return :unheard
  match (first.quality, first.is_on) {
    (:good, true) => :off
    (:good, false) => :on
    else => :unheard
  }
}

pub spec fn level_at(log: [Reading], role: Role, time: Moment) -> Level {
  level_by(log, role, time) else level_at_first(log, role)
}

// It's closed or open only if both contacts are trusted and say so, and moving only if they agree.
pub spec fn is_position_at(log: [Reading], time: Moment, position: Position) -> Bool {
  match (level_at(log, :a, time), level_at(log, :b, time)) {
    (:on, :off) => position == :closed
    (:off, :on) => position == :open
    (:on, :on) | (:off, :off) => position is :moving | :unknown
    else => position == :unknown
  }
}

pub spec fn contacts_agree(log: [Reading], time: Moment) -> Bool {
  (level_at(log, :a, time), level_at(log, :b, time)) is (:on, :on) | (:off, :off)
}

// The breaker was in that position until this time. Times are counted in microseconds.
pub spec fn was_until(log: [Reading], position: Position, time: Moment) -> Bool {
  every earlier: Moment {
    if time - earlier == 1us { is_position_at(log, earlier, position) }
  }
}

// A line within the span after this time gives the a or b contact another level.
pub spec fn changes_within(log: [Reading], time: Moment, span: Duration) -> Bool {
  any reading in log {
    reading.role is :a | :b
      and 0s < reading.time - time <= span
      and stated_level(reading) != level_at(log, reading.role, time)
  }
}

// The contacts say that it's open, and neither changes before it has had time to settle.
pub spec fn is_settled_open(log: [Reading], time: Moment, limits: Limits) -> Bool {
  (level_at(log, :a, time), level_at(log, :b, time)) is (:off, :on)
    and not changes_within(log, time, limits.settle - 1us)
}

// The a or b contact has had a line by that time.
pub spec fn is_heard_by(log: [Reading], time: Moment) -> Bool {
  level_by(log, :a, time) is not none or level_by(log, :b, time) is not none
}

// The longest of a movement, a pause in chatter, and a blink that's too short to settle.
pub spec fn longest_flicker_pause(limits: Limits) -> Duration {
  max(max(limits.travel, limits.chatter_gap), limits.settle - 1us)
}

// The breaker is in that position, give or take chatter: both contacts are trusted, it doesn't
// settle in the other position, and they don't agree for longer than a flicker may pause.
pub spec fn stays_at(log: [Reading], position: Position, time: Moment, limits: Limits) -> Bool {
  match (level_at(log, :a, time), level_at(log, :b, time)) {
    (:on, :off) => position == :closed or changes_within(log, time, limits.settle - 1us)
    (:off, :on) => position == :open or changes_within(log, time, limits.settle - 1us)
    (:on, :on) | (:off, :off) => changes_within(log, time, longest_flicker_pause(limits))
    else => false
  }
}

pub spec fn stays(
  log: [Reading],
  position: Position,
  from: Moment,
  to: Moment,
  limits: Limits,
) -> Bool {
  every time: Moment {
    if from <= time <= to { stays_at(log, position, time, limits) }
  }
}

// The reading at this index says something other than its contact's line before it.
pub spec fn is_news_at(log: [Reading], at: Int) -> Bool {
  0 <= at < log.size and last_level(log[..at], log[at].role) != stated_level(log[at])
}

pub spec fn is_news_in(log: [Reading], reading: Reading) -> Bool {
  any at in 0..log.size { log[at] == reading and is_news_at(log, at) }
}

// `news` loses no change of a contact in the log, and keeps no repeat.
pub spec fn is_news_of(news: [Reading], log: [Reading]) -> Bool {
  in_time_order(news)
    and (every reading in news { is_news_in(log, reading) })
    and (every at in 0..news.size { is_news_at(news, at) })
    and every role: Role {
      every time: Moment {
        level_at(news, role, time) == level_at(log, role, time)
          and level_by(news, role, time) == level_by(log, role, time)
      }
    }
}

// A line of any quality has shown the contact on, and no line that isn't bad has shown it off
// since.
pub spec fn may_be_on(log: [Reading], role: Role) -> Bool {
  last = log.last() else return false
  if last.role == role and (last.is_on or last.quality != :bad) { return last.is_on }
  may_be_on(log[..log.size - 1], role)
}

// The reading is a good line of the log that turns its contact on, and doesn't just repeat that.
pub spec fn gives_command(log: [Reading], reading: Reading) -> Bool {
  reading.is_on and reading.quality == :good and any at in 0..log.size {
    log[at] == reading and not may_be_on(log[..at], reading.role)
  }
}

// So no claim about a command has to say as well that it's news.
pub proof fn commands_are_news(log: [Reading], reading: Reading) {
  claim if gives_command(log, reading) { is_news_in(log, reading) }
}

// `changes` are the log's lines for the a and b contacts, less only those that say nothing new.
pub spec fn are_changes_of(changes: [Reading], log: [Reading]) -> Bool {
  in_time_order(changes)
    and (every change in changes { change.role is :a | :b and is_news_in(log, change) })
    and (every at in 0..changes.size { is_news_at(changes, at) })
    and every time: Moment {
      level_at(changes, :a, time) == level_at(log, :a, time)
        and level_at(changes, :b, time) == level_at(log, :b, time)
    }
}

pub spec fn contact_lines(log: [Reading]) -> [Reading] {
  log.filter(reading => reading.role is :a | :b)
}

pub spec fn command_lines(log: [Reading]) -> [Reading] {
  log.filter(reading => reading.role is :open_command | :close_command)
}
