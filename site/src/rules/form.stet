// The skips and check boxes that stand for a survey's conditions on paper.
import ./condition { Condition, Reply, Value, answered_within, both, either, nobody, opposite }
import ./reasoning { implies, shortened }
import ./span { Span, are_tiles }
import ./survey { Survey }

part routing

// A place to which an interviewer can be sent. `:check(at)` is printed just above `:question(at)`.
pub type Stop = question(Size) | check(Size) | end

// Where a code leads, or a span of numbers.
pub data Exit { values: Span, to: Stop }

// A box in which the interviewer looks back at earlier answers. They go on to its question if
// `looks_for` holds. `reached_by` isn't printed, and describes the interviews that get this far.
pub data Check { looks_for: Condition, otherwise: Stop, reached_by: Condition }

// The routing of one question.
pub data Row { check: Check?, exits: List<Exit> }

pub type Form { pub readonly survey: Survey, pub readonly rows: List<Row> }
  claim @rows.size == @survey.questions.size
  claim every at, row in @rows { is_routed(@survey, at, row) }
  claim every at, row in @rows {
    every earlier in 0..at { receives(row, at, @rows[earlier], earlier) }
  }
  claim every row in @rows { not row.has_idle_check() }
  // Everyone starts at the top, so a check box there would get people that it didn't expect.
  claim @rows.is_empty() or @rows[0].check is none

// Every survey has a form.
pub fn Form.new(take survey: Survey) -> Form {
  claim result.survey == survey
  claim terminates
  claim never panics except ["deep recursion"]

  var rows = List<Row>()
  for at in 0..survey.questions.size {
    invariant rows.size == at

    var row = next_row(survey, rows)
    if row.check is some(check) and check.looks_for is :settled(_) {
      rows = sent_round(survey, rows, row)
      row.check = none
    }

    rows.push(row)
  }

  Form { survey, rows }
}

pub fn Form.first_stop(self) -> Stop {
  if @rows.is_empty() { :end } else { :question(0) }
}

// How many questions are printed above a stop.
pub fn Form.position(self, stop: Stop) -> Size {
  match stop {
    :question(at) | :check(at) => at
    :end => @rows.size
  }
}

// What comes next on the paper after a question.
pub fn Form.printed_below(self, at: Size) -> Stop {
  if at + 1 >= @rows.size { return :end }
  if @rows[at + 1].check is none { :question(at + 1) } else { :check(at + 1) }
}

// The go-to instruction beside an answer. There's none if the interviewer just carries on.
pub fn Form.printed_skip(self, at: Size, value: Value) -> Stop? {
  require at < @rows.size
  claim if result is some(to) { @rows[at].leads_to(to) }

  exit = try @rows[at].exits.first_where(exit => exit.values.has(value))
  if exit.to == @printed_below(at) { none } else { exit.to }
}

// Divides a question's range into the longest runs of numbers that lead to one place.
pub fn Form.runs(self, at: Size, range: Span) -> List<Span> {
  proved require at < @rows.size
  claim terminates
  claim never panics
  claim are_tiles(result, range.low, range.high)
  claim every run in result {
    every value in run.low..=run.high { @printed_skip(at, value) == @printed_skip(at, run.low) }
  }

  claim every i in 1..result.size {
    @printed_skip(at, result[i - 1].low) != @printed_skip(at, result[i].low)
  }

  range.runs(@rows[at].exits.map(exit => exit.values), value => @printed_skip(at, value))
}

// Every jump goes forward, to a question or a check box that's on the form, or else to its end.
pub proof fn Form.jumps_go_forward(self, from: Size, to: Stop) {
  require from < @rows.size and @rows[from].leads_to(to)
  claim match to {
    :question(at) => from < at < @survey.questions.size
    :check(at) => from < at < @rows.size and @rows[at].check is not none
    :end => true
  }
}

// Whether any of a row's answers, or its check box, leads to a stop.
pub fn Row.leads_to(self, stop: Stop) -> Bool {
  @exits.any(exit => exit.to == stop) or (@check is some(check) and check.otherwise == stop)
}

// The rest of this file says what makes a row right. route.stet proves from it that the whole form
// asks the right questions.

pub spec fn is_routed(survey: Survey, at: Size, row: Row) -> Bool {
  at < survey.questions.size
    and row.is_before(survey.questions.size)
    and are_exits_right(survey, at, row.exits)
    and if row.check is some(check) { is_check_right(survey, at, check) }
}

// Whether a row has a check box with no answer to look back at.
pub spec fn Row.has_idle_check(self) -> Bool {
  @check is some(check) and check.looks_for.is_before(0)
}

// Whether a row's check box only looks at questions before the one at `end`.
pub spec fn Row.is_before(self, end: Size) -> Bool {
  if @check is some(check) {
    check.looks_for.is_before(end) and check.reached_by.is_before(end)
  }
}

pub spec fn are_exits_right(survey: Survey, at: Size, exits: [Exit]) -> Bool {
  require at < survey.questions.size

  (every value: Value {
    survey.questions[at].offers(value) == any exit in exits { exit.values.has(value) }
  })
    and every exit in exits {
      is_ahead(survey, at, exit.to) and every record: List<Reply> {
        if survey.is_interview(record) and record[at] is some(value) and exit.values.has(value) {
          is_right_jump(survey, record, at, exit.to)
        }
      }
    }
    and every exit in exits {
      every code in survey.questions[at].endings {
        if exit.values.has(code) { exit.to == :end }
      }
    }
}

pub spec fn is_check_right(survey: Survey, at: Size, check: Check) -> Bool {
  require at < survey.questions.size

  check.looks_for.is_before(at)
    and is_ahead(survey, at, check.otherwise)
    and every record: List<Reply> {
      if survey.gets_to(record, at) and check.reached_by.holds(record) {
        check.looks_for.holds(record) == (record[at] is not none)
          and if record[at] is none { is_right_jump(survey, record, at, check.otherwise) }
      }
    }
}

pub spec fn is_ahead(survey: Survey, from: Size, to: Stop) -> Bool {
  match to {
    :question(at) | :check(at) => from < at < survey.questions.size
    :end => true
  }
}

// A jump passes over no question that should be asked, and lands on none that shouldn't.
pub spec fn is_right_jump(survey: Survey, record: [Reply], from: Size, to: Stop) -> Bool {
  match to {
    :question(at) =>
      is_blank_between(record, from, at) and at < record.size and record[at] is not none
    :check(at) => is_blank_between(record, from, at) and not survey.has_ended(record, at)
    :end => is_blank_between(record, from, record.size)
  }
}

pub spec fn is_blank_between(record: [Reply], after: Size, before: Size) -> Bool {
  every at, reply in record {
    if after < at < before { reply is none }
  }
}

// If an earlier row leads to this row's check box, the box exists and expects whoever is sent.
pub spec fn receives(row: Row, at: Size, earlier: Row, earlier_at: Size) -> Bool {
  if earlier.leads_to(:check(at)) {
    row.check is some(check) and every record: List<Reply> {
      if earlier.sends(earlier_at, record, :check(at)) { check.reached_by.holds(record) }
    }
  }
}

pub spec fn Row.sends(self, at: Size, record: [Reply], stop: Stop) -> Bool {
  (any exit in @exits {
    exit.to == stop and condition.reply_at(record, at) is some(value) and exit.values.has(value)
  })
    or (@check is some(check)
      and check.otherwise == stop
      and check.reached_by.holds(record)
      and not check.looks_for.holds(record))
}
