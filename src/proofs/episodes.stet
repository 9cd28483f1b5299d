// Why an episode that's made of true movements is true to the log.
part of episodes

spec fn all_lines(run: [Movement]) -> [Int] { run.flat_map(movement => lines_of(movement)) }

// Each operation of this kind takes the contact to this state.
spec fn moves_contact(kind: Kind, role: Role, is_on: Bool) -> Bool {
  (kind, role, is_on) is (:opening, :a, false)
    | (:opening, :b, true)
    | (:closing, :a, true)
    | (:closing, :b, false)
}

proof fn operation_has_line(
  movement: Movement,
  log: [Reading],
  limits: Limits,
  role: Role,
  is_on: Bool,
) {
  require is_borne_out(movement, log, limits)
  claim seen_changes(log, lines_of(movement), role, is_on)
    >= Int(moves_contact(movement.kind, role, is_on))
}

proof fn run_has_lines(
  run: [Movement],
  log: [Reading],
  limits: Limits,
  kind: Kind,
  role: Role,
  is_on: Bool,
) {
  require moves_contact(kind, role, is_on),
    every movement in run { is_borne_out(movement, log, limits) }
  claim run.count(movement => movement.kind == kind)
    <= seen_changes(log, all_lines(run), role, is_on)

  if run.last() is some(last) {
    run_has_lines(run[..run.size - 1], log, limits, kind, role, is_on)
    operation_has_line(last, log, limits, role, is_on)
  }
}

proof fn operations_have_lines(run: [Movement], lines: [Int], log: [Reading], limits: Limits) {
  require is_permutation(lines, all_lines(run)),
    every movement in run { is_borne_out(movement, log, limits) }

  spec openings = run.count(movement => movement.kind == :opening)
  spec closings = run.count(movement => movement.kind == :closing)
  claim openings <= seen_changes(log, lines, :a, false)
  claim openings <= seen_changes(log, lines, :b, true)
  claim closings <= seen_changes(log, lines, :a, true)
  claim closings <= seen_changes(log, lines, :b, false)

  run_has_lines(run, log, limits, :opening, :a, false)
  run_has_lines(run, log, limits, :opening, :b, true)
  run_has_lines(run, log, limits, :closing, :a, true)
  run_has_lines(run, log, limits, :closing, :b, false)
}

// Each of these movements is true and leads to the one after it, and the last leads to `next`.
spec fn are_followed_by(
  moves: [Movement],
  next: Movement?,
  log: [Reading],
  limits: Limits,
) -> Bool {
  (every movement in moves { is_borne_out(movement, log, limits) })
    and (every i in 1..moves.size { leads_to(moves[i - 1], moves[i], log, limits) })
    and (moves.size == 0 or leads_to(moves[moves.size - 1], next, log, limits))
}

// A single movement, or else several that no operator asked for. Those begin with a trip or doubt.
spec fn is_sequence(run: [Movement]) -> Bool {
  run.size == 1
    or (run.size > 1
      and run[0].kind != :closing
      and every movement in run { movement.command is none })
}

proof fn operations_alternate(run: [Movement], log: [Reading], limits: Limits) {
  require is_sequence(run), every i in 1..run.size { leads_to(run[i - 1], run[i], log, limits) }

  spec openings = run.count(movement => movement.kind == :opening)
  spec closings = run.count(movement => movement.kind == :closing)
  claim if run[0].kind == :opening and (every movement in run { movement.is_operation() }) {
    openings >= 1 and openings == closings + Int(run[run.size - 1].kind == :opening)
  }

  if run.size > 1 { operations_alternate(run[..run.size - 1], log, limits) }
}

proof fn first_lines_are_listed(run: [Movement], lines: [Int]) {
  require run.size > 0, is_permutation(lines, all_lines(run))
  claim lines.has(run[0].changes[0].line)
  claim if run[0].command is some(command) { lines.has(command.line) }
}
