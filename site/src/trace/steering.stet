// Finds an interview that gets to a given answer, so that any answer on the form can be clicked.
import ../rules/condition { Condition, Reply, Value, answered, both, reply_at }
import ../rules/form { Form }
import ../rules/reasoning { can_happen_after_replies }
import ../rules/route { follow, usable_reply }
import ../rules/survey { Survey }

// `wanted` has the remembered reply to each question above the clicked answer, and then that
// answer. `traced` has just those that show on the form.
type Click { survey: read Survey, wanted: List<Reply>, traced: List<Reply> }
  claim 0 < @wanted.size <= @survey.questions.size

// An interview as far as the clicked answer. `goal` is what it was made to meet.
type Way { goal: Condition, record: List<Reply> }

// Returns the record as far as the clicked answer, or none if nobody is asked its question. It goes
// by README.md's order of preference:
//
// 1. The clicked answer is reached.
// 2. Each traced number is kept, earliest first.
// 3. Each earlier code is kept, earliest first. This takes no pass of its own, since `fill_in` does
//    it for every way that's tried.
// 4. A number that's only remembered comes back, if no traced answer has to change for it.
pub fn steer(form: Form, replies: [Reply], target: Size, value: Value) -> List<Reply>? {
  require form.survey.questions[target].offers(value)

  click = Click {
    survey: form.survey,
    wanted: List.filled_by(target, at => usable_reply(form.survey, replies, at)) + [some(value)],
    traced: follow(form, replies).record,
  }

  var way = try click.fill_in(answered(target, [value]), [])
  click.keep_traced_numbers(edit way)
  click.bring_back_remembered_numbers(edit way)
  way.record
}

fn Click.keep_traced_numbers(self, edit way: Way) {
  proved require @survey.covers(way.goal)
  claim @survey.covers(way.goal)

  var kept = List<Int>()
  for at in 0..@target() {
    if @wants_number(at) and @is_traced(at) { @keep_if_possible(edit way, edit kept, at) }
  }
}

// Such a number can't be seen, so nothing that can be is changed for its sake.
fn Click.bring_back_remembered_numbers(self, edit way: Way) {
  proved require @survey.covers(way.goal)

  var kept = List
    .filled_by(@target(), at => at)
    .filter(at => @is_traced(at) and way.record[at] == @traced[at])
  for at in 0..@target() {
    is_asked = way.record[at] is not none
    if @wants_number(at) and not @is_traced(at) and is_asked {
      @keep_if_possible(edit way, edit kept, at)
    }
  }
}

// Keeps one more wanted reply, unless no interview has it along with those that are already kept.
fn Click.keep_if_possible(self, edit way: Way, edit kept: List<Int>, at: Size) {
  proved require @survey.covers(way.goal)
  claim @survey.covers(way.goal)

  way = @way_keeping((copy kept) + [at], way) else return
  kept.push(at)
}

// Goes on down the form from `start`. At each question that's asked, it takes the wanted reply if
// the goal can still be met after it, and otherwise the lowest number or first code that will do.
fn Click.fill_in(self, take goal: Condition, start: [Reply]) -> Way? {
  proved require @survey.covers(goal)
  claim if result is some(way) { way.goal == goal }

  var record: List<Reply> = start
  for at in start.size..@wanted.size {
    if not @survey.questions[at].ask_if.holds(record) {
      record.push(none)
      continue
    }

    reply = @wanted[at]
    var wanted_first = @survey.cases(at).map(case => case.low).filter(other => other != reply)
    if reply is some(first) { wanted_first.insert(0, first) }
    record.push(try wanted_first.first_where(next => @can_meet(goal, (copy record) + [some(next)])))
  }

  if goal.holds(record) { Way { goal, record } } else { none }
}

fn Click.can_meet(self, goal: Condition, start: [Reply]) -> Bool {
  proved require @survey.covers(goal)

  can_happen_after_replies(@survey, start, goal, @target())
}

fn Click.target(self) -> Size { @wanted.size - 1 }

fn Click.is_traced(self, at: Size) -> Bool { reply_at(@traced, at) is not none }

fn Click.wants_number(self, at: Size) -> Bool {
  @wanted[at] is some(value) and @survey.questions[at].has_number(value)
}

// The rest of this file is for speed. It stands for filling in a new record from the top, with the
// clicked answer and all of the kept replies as its goal.

// A reply only joins the goal once a record has lost it, so that a form with hundreds of numbers is
// still a short search.
fn Click.way_keeping(self, kept: [Int], from: Way) -> Way? {
  proved require @survey.covers(from.goal)
  claim if result is some(way) { @survey.covers(way.goal) }

  var way = copy from
  while kept.first_where(at => way.record[at] != @wanted[at]) is some(lost) {
    reply = @wanted[lost] else panic("only a reply that was given is kept")
    goal = both(answered(lost, [reply]), way.goal)
    top = @reusable_top(way.record[..lost], goal)
    way = try @fill_in(goal, top)
  }

  way
}

// The top of a record needn't be filled in again, as far as it can still meet a stricter goal.
fn Click.reusable_top(self, record: [Reply], goal: Condition) -> [Reply] {
  proved require @survey.covers(goal)

  sizes = List.filled_by(record.size, at => at + 1)
  record[..sizes.partition_point(size => @can_meet(goal, record[..size]))]
}
