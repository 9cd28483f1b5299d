// Why following the changes gives what the log says.
part of movements

// The contact's level once `count` of the changes have been made.
spec fn level_after(changes: [Reading], count: Int, role: Role) -> Level {
  if not 0 <= count <= changes.size { return :unheard }
  last_level(changes[..count], role) else level_at_first(changes, role)
}

spec fn are_contacts_after(contacts: Contacts, changes: [Reading], count: Int) -> Bool {
  contacts.a == level_after(changes, count, :a) and contacts.b == level_after(changes, count, :b)
}

// Just `count` of the changes have been made by that time.
spec fn is_between(changes: [Reading], count: Int, time: Moment) -> Bool {
  0 <= count <= changes.size
    and (count == 0 or changes[count - 1].time <= time)
    and (count == changes.size or time < changes[count].time)
}

proof fn contacts_between(changes: [Reading], log: [Reading], count: Int, time: Moment) {
  require are_changes_of(changes, log)
  claim if is_between(changes, count, time) {
    level_at(log, :a, time) == level_after(changes, count, :a)
      and level_at(log, :b, time) == level_after(changes, count, :b)
  }

  if is_between(changes, count, time) {
    level_by_prefix(changes, count, :a, time)
    level_by_prefix(changes, count, :b, time)
    level_by_end(changes[..count], :a, time)
  }
}
