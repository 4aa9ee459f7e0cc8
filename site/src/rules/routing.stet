// Works out each row's skips and its check box, from the top of the form down.
part of form

fn next_row(survey: Survey, rows: [Row]) -> Row {
  require rows.size < survey.questions.size
  proved require every at, row in rows { is_routed(survey, at, row) }
  claim is_routed(survey, rows.size, result)
  claim every earlier, row in rows { receives(result, rows.size, row, earlier) }
  claim if result.has_idle_check() { result.check?.looks_for is some(:settled(_)) }

  at = rows.size
  needs_check = rows.any(row => row.leads_to(:check(at)))
  check = if needs_check { some(plan_check(survey, at, arrivals(rows, :check(at)))) } else { none }
  Row { check, exits: plan_exits(survey, at) }
}

fn plan_exits(survey: Survey, at: Size) -> List<Exit> {
  require at < survey.questions.size
  claim are_exits_right(survey, at, result)

  survey.cases(at).map(values => {
    // This isn't left to the search, which may give up.
    if survey.questions[at].ends_on(values.low) { return Exit { values, to: :end } }
    Exit { values, to: next_stop(survey, at, answered_within(at, [values])) }
  })
}

fn plan_check(survey: Survey, at: Size, take reached_by: Condition) -> Check {
  require at < survey.questions.size
  proved require survey.covers(reached_by)
  claim is_check_right(survey, at, result) and result.reached_by == reached_by
  claim survey.covers(result.looks_for)
  claim result.looks_for is :settled(_) or not result.looks_for.is_before(0)

  ask_if = survey.questions[at].ask_if
  proof survey.looks_back(at)
  Check {
    looks_for: shortened(survey, ask_if, reached_by, reached: at),
    otherwise: next_stop(survey, at, both(opposite(ask_if), reached_by)),
    reached_by,
  }
}

// The search may give up on an answer, and then settle the question for all who reach its check
// box. That box would have nothing to ask, so the rows above lead straight to where it would send
// them.
fn sent_round(survey: Survey, rows: [Row], next: Row) -> List<Row> {
  proved require next.check?.looks_for is some(:settled(_)) and is_routed(survey, rows.size, next)
  proved require every at, row in rows {
    is_routed(survey, at, row) and receives(next, rows.size, row, at)
  }

  claim result.size == rows.size
  claim every at, row in result {
    is_routed(survey, at, row) and row.is_like(rows[at], at, rows.size)
  }

  check = next.check else panic("it has an idle one")
  to = if check.looks_for is :settled(true) { Stop.question(rows.size) } else { check.otherwise }
  List.filled_by(rows.size, at => rows[at].redirected(:check(rows.size), to))
}

fn Row.redirected(self, from: Stop, to: Stop) -> Row {
  Row {
    check: @check.map(it => Check {
      ..it,
      otherwise: if it.otherwise == from { to } else { it.otherwise },
    }),
    exits: @exits.map(it => Exit { ..it, to: if it.to == from { to } else { it.to } }),
  }
}

// Whether a row goes round the check box at `dropped`, and is as it was for the boxes above that.
spec fn Row.is_like(self, original: Row, at: Size, dropped: Size) -> Bool {
  not @leads_to(:check(dropped))
    and @check?.looks_for == original.check?.looks_for
    and @check?.reached_by == original.check?.reached_by
    and every above in 0..dropped {
      @leads_to(:check(above)) == original.leads_to(:check(above)) and every record: List<Reply> {
        @sends(at, record, :check(above)) == original.sends(at, record, :check(above))
      }
    }
}

// Passes over the questions that `known` rules out. It stops at one that's sure to be asked, or at
// the check box of one that's still in doubt.
fn next_stop(survey: Survey, from: Size, known: Condition) -> Stop {
  require from < survey.questions.size
  proved require survey.covers(known)
  claim is_ahead(survey, from, result)
  claim every record: List<Reply> {
    if survey.gets_to(record, from + 1) and known.holds(record) {
      is_right_jump(survey, record, from, result)
    }
  }

  for at in from + 1..survey.questions.size {
    // They've given no answer since, so their interview can't have ended before `at` either.
    invariant every record: List<Reply> {
      if survey.gets_to(record, from + 1) and known.holds(record) {
        is_blank_between(record, from, at)
      }
    }

    ask_if = survey.questions[at].ask_if
    proof survey.looks_back(at)
    if implies(survey, known, ask_if, reached: at) { return :question(at) }
    if not implies(survey, known, opposite(ask_if), reached: at) { return :check(at) }
  }

  :end
}

// The interviews that these rows send to a stop. The latest rows come first, since they're the
// quickest to reason about.
fn arrivals(rows: [Row], stop: Stop) -> Condition {
  claim every end: Size {
    if rows.size <= end and every row in rows { row.is_before(end) } { result.is_before(end) }
  }

  claim every record: List<Reply> {
    every at, row in rows {
      if row.sends(at, record, stop) { result.holds(record) }
    }
  }

  var arriving = nobody
  for at, row in rows { arriving = either(row.departures(at, stop), arriving) }

  arriving
}

fn Row.departures(self, at: Size, stop: Stop) -> Condition {
  claim every end: Size {
    if at < end and @is_before(end) { result.is_before(end) }
  }

  claim every record: List<Reply> {
    if @sends(at, record, stop) { result.holds(record) }
  }

  values = @exits.filter(exit => exit.to == stop).map(exit => exit.values)
  by_answer = if values.is_empty() { nobody } else { answered_within(at, values) }
  if @check is some(check) and check.otherwise == stop {
    return either(by_answer, both(opposite(check.looks_for), check.reached_by))
  }

  by_answer
}
