// Why an episode that's made of true movements is true to the log.
part of episodes

spec fn all_lines(run: [Movement]) -> [Int] { run.flat_map(movement => lines_of(movement)) }

// Each operation of this kind takes the contact to this state.
spec fn moves_contact(kind: Kind, role: Role, is_on: Bool) -> Bool {
  (kind, role, is_on) is (:opening, :a, false)
    | (:opening, :b, true)
    | (:closing, :a, true)
    | (:closing, :b, false)
}

proof fn operation_has_line(
  movement: Movement,
  log: [Reading],
  limits: Limits,
  role: Role,
  is_on: Bool,
) {
  require is_borne_out(movement, log, limits)
  claim seen_changes(log, lines_of(movement), role, is_on)
    >= Int(moves_contact(movement.kind, role, is_on))

  if moves_contact(movement.kind, role, is_on) {
    at = movement.changes.find_where(change => change.role == role and change.is_on == is_on)
      else -1
    prove at >= 0
    prove is_seen_change(log, lines_of(movement)[at], role, is_on)
  }
}

proof fn run_has_lines(
  run: [Movement],
  log: [Reading],
  limits: Limits,
  kind: Kind,
  role: Role,
  is_on: Bool,
) {
  require moves_contact(kind, role, is_on),
    every movement in run { is_borne_out(movement, log, limits) }
  claim run.count(movement => movement.kind == kind)
    <= seen_changes(log, all_lines(run), role, is_on)

  if run.last() is some(last) {
    run_has_lines(run[..run.size - 1], log, limits, kind, role, is_on)
    operation_has_line(last, log, limits, role, is_on)
    prove all_lines(run) == all_lines(run[..run.size - 1]) + lines_of(last)
  }
}

proof fn operations_have_lines(run: [Movement], lines: [Int], log: [Reading], limits: Limits) {
  require is_permutation(lines, all_lines(run)),
    every movement in run { is_borne_out(movement, log, limits) }

  spec openings = run.count(movement => movement.kind == :opening)
  spec closings = run.count(movement => movement.kind == :closing)
  claim openings <= seen_changes(log, lines, :a, false)
  claim openings <= seen_changes(log, lines, :b, true)
  claim closings <= seen_changes(log, lines, :a, true)
  claim closings <= seen_changes(log, lines, :b, false)

  run_has_lines(run, log, limits, :opening, :a, false)
  run_has_lines(run, log, limits, :opening, :b, true)
  run_has_lines(run, log, limits, :closing, :a, true)
  run_has_lines(run, log, limits, :closing, :b, false)
}
