// What a breaker's lines say about its contacts at each moment, for claims to refer to. A `log`
// here is one breaker's readings in time order, repeats and all. Nothing in this file calls the
// code that it's used to judge.
import ./breakers { Role }
import ./readings { Level, Reading }

pub spec fn in_time_order(log: [Reading]) -> Bool {
  every later in 0..log.size {
    every earlier in 0..later { log[earlier].time <= log[later].time }
  }
}

pub spec fn stated_level(reading: Reading) -> Level {
  match reading.quality {
    :good | :status => if reading.is_on { :on } else { :off }
    :bad => :untrusted
  }
}

// What the contact's last line says.
pub spec fn last_level(log: [Reading], role: Role) -> Level? {
  last = log.last() else return none
  if last.role == role { stated_level(last) } else { last_level(log[..log.size - 1], role) }
}

// What the contact's last line up to that time says.
pub spec fn level_by(log: [Reading], role: Role, time: Moment) -> Level? {
  last = log.last() else return none
  if last.role == role and last.time <= time { return stated_level(last) }
  level_by(log[..log.size - 1], role, time)
}

// Where the contact was before its first line, which only a good line shows.
pub spec fn level_at_first(log: [Reading], role: Role) -> Level {
  first = log.first_where(reading => reading.role == role) else return :unheard
  match (first.quality, first.is_on) {
    (:good, true) => :off
    (:good, false) => :on
    else => :unheard
  }
}

pub spec fn level_at(log: [Reading], role: Role, time: Moment) -> Level {
  level_by(log, role, time) else level_at_first(log, role)
}

// The reading at this index says something other than its contact's line before it.
pub spec fn is_news_at(log: [Reading], at: Int) -> Bool {
  0 <= at < log.size and last_level(log[..at], log[at].role) != stated_level(log[at])
}

pub spec fn is_news_in(log: [Reading], reading: Reading) -> Bool {
  any at in 0..log.size { log[at] == reading and is_news_at(log, at) }
}

// Lemmas

pub proof fn level_by_prefix(log: [Reading], count: Int, role: Role, time: Moment) {
  require 0 <= count <= log.size
  claim if every at in count..log.size { log[at].role != role or log[at].time > time } {
    level_by(log, role, time) == level_by(log[..count], role, time)
  }
}

pub proof fn level_by_end(log: [Reading], role: Role, time: Moment) {
  require every reading in log { reading.time <= time }
  claim level_by(log, role, time) == last_level(log, role)
}

pub proof fn unmentioned(log: [Reading], role: Role) {
  claim (last_level(log, role) is none) == every reading in log { reading.role != role }
}
