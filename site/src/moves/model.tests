// Makes each move in both a generated text and its plan, and compares them.
import random
import ./move { cuts_off, move }
import ../paper/interviewer { expect_interview, paper_of }
import ../rules/route { follow }
import ../text/author {
  random_plan, with_end_comments, with_endings, with_mixed_spaces, without_other_spaces,
}
import ../text/draft { Refusal }
import ../text/fixtures { accepted, record_of }
import ../text/plans { Interview, Part, Plan, Rule }

fn every_move(plan: Plan) -> List<(Size, Size)> {
  var moves = List<(Size, Size)>()
  for from in 0..plan.parts.size {
    for to in 0..plan.parts.size { moves.push((from, to)) }
  }

  moves
}

// The plan that a move should give, and where the part lands. It's none if a section stays put.
fn after_moving(plan: Plan, from: Size, to: Size) -> (Plan, Size)? {
  if not plan.parts[from].is_heading() {
    var parts = copy plan.parts
    parts.insert(to, parts.remove(from))
    return (Plan { ..plan, parts }, to)
  }

  // The first group has the questions above every heading, and stays at the top.
  var groups: List<List<Part>> = [[]]
  for part in plan.parts {
    if part.is_heading() { groups.push([]) }
    groups[groups.size - 1].push(part)
  }

  own = plan.parts[..from + 1].count(part => part.is_heading())
  other = max(plan.parts[..to + 1].count(part => part.is_heading()), 1)
  if own == other { return none }
  groups.insert(other, groups.remove(own))
  (Plan { ..plan, parts: groups.flat_map(group => group) }, groups[..other].sum(it => it.size))
}

// The heading above a part, if it has a rule.
fn ruling_heading(plan: Plan, at: Size) -> Part? {
  heading = try plan.parts[..at].last_where(part => part.is_heading())
  if heading.rule is none or plan.parts[at].is_heading() { none } else { heading }
}

// Each way that a part may be typed once it has a heading's rule too. Where brackets go is left to
// the test of who is asked.
fn with_rule_added(part: Part, heading: Part) -> List<Part> {
  (some(added), some(words)) = (heading.rule, heading.typed_rule()) else panic("it has no rule")
  typings: List<Text> = match part.typed_rule() {
    none => [words]
    some(own) => [
      "{words} and {own}",
      "({words}) and {own}",
      "{words} and ({own})",
      "({words}) and ({own})",
    ]
  }

  typings.map(typing => {
    var joined = Part { ..part, rule: part.rule.map(own => Rule.all_of([added, own])) else added }
    joined.retype_rule(typing)
    joined
  })
}

// The reasons, in a refusal's words, that the question at `at` can't be given a heading's rule.
fn obstacles_to_keeping(heading: Part, plan: Plan, at: Size) -> List<Text> {
  needed = heading.rule?.relies_on() else []
  above = plan.questions_above(at).map(it => it.name)
  var obstacles = needed.filter(name => not above.has(name)).map(name => "relies on “{name}”")
  if needed.size + (plan.parts[at].rule?.relies_on() else []).size > 50 {
    obstacles.push("too long")
  }

  obstacles
}

// Every interview that a plan allows or, where that's too many, a sample.
type People { interviews: List<Interview>, is_sample: Bool = false }

// Makes a move in both the text and the plan, and returns the plan as it then is.
fn expect_move(plan: Plan, from: Size, to: Size, people: People) -> Plan {
  (reordered, landed) = after_moving(plan, from, to) else {
    expect move(plan.text(), from, to) fails Refusal {
      message: "A section moves as a whole, so take it past another heading.",
    }

    return plan
  }

  part = plan.parts[from]
  (left, entered) = (ruling_heading(plan, from), ruling_heading(reordered, landed))
  affected = people.interviews.filter(it => {
    not part.is_heading() and it.has(part.name) != part.is_for(reordered.parts[..landed], it)
  })

  loses = affected.any(it => it.has(part.name))
  may_differ = people.is_sample and left != entered
  may_gain = affected.any(it => not it.has(part.name)) or may_differ
  reasons = reordered.out_of_order()
    .map(((owner, needed)) => "“{owner}” relies on “{needed}”, so it has to come after it.")
  obstacles = left.map(heading => obstacles_to_keeping(heading, reordered, landed)) else []
  moved = move(plan.text(), from, to) catch refused {
    if not reasons.is_empty() {
      expect reasons.has(refused.message)
    } else if refused.message.contains("cut and paste") and entered is some(heading) {
      expect (loses or may_differ)
        and refused.message.contains("if {heading.typed_rule() else ""}, which")
    } else {
      expect may_gain and not loses and obstacles.any(it => refused.message.contains(it))
    }

    return plan
  }

  expect reasons == [] and not loses
  var meant = copy reordered, news = ""
  if moved.text == reordered.text() {
    expect affected == []
  } else {
    heading = left else panic("there was no condition to keep")
    expect may_gain and obstacles == []
    meant = with_rule_added(part, heading)
        .map(joined => reordered.with_part(landed, joined))
        .first_where(it => it.text() == moved.text)
      else panic("more than a rule was added:\n{moved.text}")
    news =
      " “{heading.typed_rule() else ""}” was added to its “ask if”, so the same people are asked."
  }

  expect moved.line == meant.first_line_of(landed) + part.opening()
  if part.is_heading() { return meant }

  number = meant.questions_above(landed).size + 1
  expect moved.report == "“{part.name}” is now question {number}.{news}"
  meant
}

fn expect_every_move(plan: Plan) {
  everyone = People { interviews: plan.every_interview() }
  for (from, to) in every_move(plan) { _ = expect_move(plan, from, to, everyone) }
}

test "a move keeps each question whole, and adds a condition or is refused just when it has to" {
  set_time_limit(120s)
  seed = each(0..120)
  bare = random_plan(seed, 2 + seed % 7)
  plan = each(bare, with_end_comments(bare, seed))
  expect_every_move(plan)
}

test "a move goes by what the numbers mean, however its conditions are written" {
  set_time_limit(120s)
  seed = each(0..120)
  plan = random_plan(seed, 2 + seed % 4, has_numbers: true)
  expect_every_move(plan)
}

test "the printed form still asks the right questions after each of many moves" {
  set_time_limit(120s)
  seed = each(0..30)
  var rng = random.new(-seed)
  var plan = random_plan(seed, if seed == 0 { 120 } else { 20 }, has_numbers: seed >= 20)
  sample = People {
    interviews: List.filled_by(200, i => plan.random_interview(i)),
    is_sample: true,
  }

  for _ in 0..25 {
    from = rng.below(plan.parts.size)
    plan = expect_move(plan, from, (from + rng.below(13) - 6).floor_mod(plan.parts.size), sample)
    paper = paper_of(plan.text())
    for respondent in 0..10 {
      _ = expect_interview(paper, plan, plan.random_interview(respondent))
    }
  }
}

test "after any move, the skips take every respondent through the same questions as before" {
  set_time_limit(120s)
  seed = each(0..300)
  plan = with_end_comments(random_plan(seed, 2 + seed % 5), seed)
  interviews = plan.every_interview()
  for (from, to) in every_move(plan) {
    moved = move(plan.text(), from, to) catch _ { continue }
    (reordered, _) = after_moving(plan, from, to) else panic("it should have been refused")
    form = accepted(moved.text).form
    for interview in interviews {
      record = record_of(reordered, interview)
      expect follow(form, record).record == record
    }
  }
}

fn asks_the_same(plan: Plan, interviews: [Interview]) -> Bool {
  if not plan.out_of_order().is_empty() { return false }
  for at, part in plan.parts {
    if part.is_heading() { continue }
    if interviews.any(it => it.has(part.name) != part.is_for(plan.parts[..at], it)) { return false }
  }

  true
}

// A refusal that blames an ending names two questions that would swap, and someone is affected.
fn expect_true_of_endings(message: Str, plan: Plan, interviews: [Interview], reordered: Plan) {
  if not message.contains("can end the interview") { return }
  [_, ending, _, name, ..] =
    message.replace("”", "“").split_text("“").list().map(it => Text(it)) else panic("it names two")
  is_cut_off = message == cuts_off(ending, name)
  for (order, is_ending_first) in [(plan, not is_cut_off), (reordered, is_cut_off)] {
    [first, _] =
      order.questions().filter(it => it.name == ending or it.name == name) else panic("they differ")
    expect (first.name == ending) == is_ending_first
  }

  [part] = plan.questions().filter(it => it.name == ending) else panic("it's there")
  expect interviews.any(it => part.has_ended(it) and it.has(name) == is_cut_off)
}

test "with endings, a move adds a condition or is refused just when it has to" {
  set_time_limit(120s)
  seed = each(0..200)
  plan = with_endings(random_plan(seed, 2 + seed % 5, has_numbers: seed % 4 == 0), seed)
  interviews = plan.every_interview()
  for (from, to) in every_move(plan) {
    (reordered, landed) = after_moving(plan, from, to) else continue
    var keeping = copy reordered
    if ruling_heading(plan, from)?.rule is some(kept) {
      own = keeping.parts[landed].rule
      keeping.parts[landed].rule = own.map(it => Rule.all_of([kept, it])) else kept
    }

    is_safe = asks_the_same(reordered, interviews)
    moved = move(plan.text(), from, to) catch refused {
      expect not is_safe and not asks_the_same(keeping, interviews)
      expect_true_of_endings(refused.message, plan, interviews, reordered)
      continue
    }

    expect (moved.text == reordered.text()) == is_safe
    form = accepted(moved.text).form
    for interview in interviews {
      // This respondent would also answer the questions that they shouldn't be asked.
      record = record_of(reordered, interview)
      replies =
        List.filled_by(record.size, at => some(record[at] else form.rows[at].exits[0].values.low))
      expect follow(form, replies).record == record
    }
  }
}

// All that comes of a move, whether or not it's made.
fn outcome(text: Str, from: Size, to: Size) -> Text {
  moved = move(text, from, to) catch refused { return refused.message }
  "{moved.report}\n{moved.text}"
}

test "a move does the same with any kinds of space" {
  set_time_limit(120s)
  seed = each(0..40)
  plan = with_end_comments(with_endings(random_plan(seed, 5), seed, one_in: 8), seed)
  text = without_other_spaces(plan.text().replace("\n", " \n"))
  mixed = with_mixed_spaces(text, seed)
  for (from, to) in every_move(plan) {
    expect without_other_spaces(outcome(mixed, from, to)) == outcome(text, from, to)
  }
}
