// Which of a log's lines a contact's level depends on.
part of timeline

pub proof fn level_by_prefix(log: [Reading], count: Int, role: Role, time: Moment) {
  require 0 <= count <= log.size
  claim if every at in count..log.size { log[at].role != role or log[at].time > time } {
    level_by(log, role, time) == level_by(log[..count], role, time)
  }
}

pub proof fn level_by_end(log: [Reading], role: Role, time: Moment) {
  require every reading in log { reading.time <= time }
  claim level_by(log, role, time) == last_level(log, role)
}

pub proof fn unmentioned(log: [Reading], role: Role) {
  claim (last_level(log, role) is none) == every reading in log { reading.role != role }
}

pub proof fn contact_lines_keep_levels(log: [Reading], role: Role) {
  require role is :a | :b
  claim last_level(contact_lines(log), role) == last_level(log, role)
  claim level_at_first(contact_lines(log), role) == level_at_first(log, role)
  claim every time: Moment {
    level_by(contact_lines(log), role, time) == level_by(log, role, time)
  }

  if log.last() is some(last) {
    earlier = log[..log.size - 1]
    contact_lines_keep_levels(earlier, role)
  }
}

pub proof fn contact_lines_keep_order(log: [Reading]) {
  require in_time_order(log), every at in 0..log.size { is_news_at(log, at) }
  claim in_time_order(contact_lines(log))
  claim every at in 0..contact_lines(log).size { is_news_at(contact_lines(log), at) }

  if log.last() is some(last) {
    earlier = log[..log.size - 1]
    contact_lines_keep_order(earlier)
    contact_lines_keep_levels(earlier, :a)
    contact_lines_keep_levels(earlier, :b)
  }
}

pub proof fn level_by_has_line(log: [Reading], role: Role, time: Moment) {
  claim if level_by(log, role, time) is not none {
    any reading in log { reading.time <= time }
  }
}
