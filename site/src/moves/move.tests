import random
import ../text/author {
  random_plan, with_end_comments, with_endings, with_mixed_spaces, without_other_spaces,
}
import ../text/example
import ../text/fixtures { accepted, ages_and_prices, consent_and_parent, record_of }
import ../text/plans { Interview, Part, Plan, Rule }
import ../paper/interviewer { expect_interview, paper_of }
import ../rules/route { follow }

fn names(text: Str) -> Text { outline(Draft(text)).map(item => item.name).join(" ") }

const sections = "a: A?\n1\n## S\nask if a = 1\nb: B?\nc: C?\nask if b asked\n## T\nd: D?\ne: E?"

test "a question takes its answers and its comment, and leaves the spacing" {
  moved = move("# Title\n\na: A?\n  1 Yes\n\n// Why\nb: B?\n  > Probe.", 1, 0)
  expect moved.text == "# Title\n\n// Why\nb: B?\n  > Probe.\n\na: A?\n  1 Yes"
  expect (moved.line, moved.report) == (3, "“b” is now question 1.")
}

test "a move is refused if it puts a condition before what it relies on" {
  expect move(sections, 3, 2) fails Refusal {
    message: "“c” relies on “b”, so it has to come after it.",
  }

  expect move(sections, 0, 6) fails Refusal {
    message: "“S” relies on “a”, so it has to come after it.",
  }
}

test "a refusal doesn't blame a question for being named like a word of the condition" {
  expect move("a: A?\nb: B?\nask if a skipped\nskipped: Did you skip a meal?", 1, 0) fails Refusal {
    message: "“b” relies on “a”, so it has to come after it.",
  }
}

test "a section moves whole, and takes in no other question" {
  expect names(move(sections, 1, each(4, 5, 6)).text) == "a T d e S b c"
  expect names(move(sections, 4, each(0, 1, 3)).text) == "a T d e S b c"
  expect move(sections, 1, each(0, 2)) fails Refusal { .. }
}

test "the author is told what was added, and nothing is added where it isn't needed" {
  text = "a: A?\n1\n2\n## S\nask if a = 1 // Why\nb: B?\nc: C?\nask if b asked\nd: D?\n## T"
  expect move(text, 3, 5).report == "“c” is now question 4."
  expect move("{text}\nask if a != 2", 4, 5).report == "“d” is now question 4."

  moved = move(text, 4, 5)
  expect moved.text.ends_with("## T\nd: D?\n  ask if a = 1")
  expect moved.report
    == "“d” is now question 4. “a = 1” was added to its “ask if”, so the same people are asked."
}

test "no move loses a line, a question lands where it's dropped, and conditions don't pile up" {
  text = example.water_and_nets
  (from, to) = (each(0..22), each(0..22))
  moved = move(text, from, to) catch _ { return }
  item = outline(Draft(text))[from]
  is_added_to = moved.report.contains("was added")
  if not is_added_to { expect moved.text.lines().sorted() == text.lines().sorted() }
  if item.question is none { return }
  expect outline(Draft(moved.text))[to].id == item.id

  back = move(moved.text, to, from).text
  expect back.lines().sorted() == moved.text.lines().sorted()
  expect move(back, from, to).text == moved.text
  if is_added_to {
    expect without_condition(back, item.name) == without_condition(text, item.name)
  } else {
    expect back == text
  }
}

fn without_condition(text: Str, name: Str) -> Text {
  var lines = text.lines()
  if outline(Draft(text)).first_where(item => item.id == name)?.ask_if is some(own) {
    _ = lines.remove(own.line)
  }

  lines.join("\n")
}

// The plan that a move should give, and where the part lands. It's none if a section stays put.
fn after_moving(plan: Plan, from: Size, to: Size) -> (Plan, Size)? {
  if not plan.parts[from].is_heading() {
    var parts = copy plan.parts
    parts.insert(to, parts.remove(from))
    return (Plan { ..plan, parts }, to)
  }

  // The first group has the questions above every heading, and stays at the top.
  var groups: List<List<Part>> = [[]]
  for part in plan.parts {
    if part.is_heading() { groups.push([]) }
    groups[groups.size - 1].push(part)
  }

  own = plan.parts[..from + 1].count(part => part.is_heading())
  other = max(plan.parts[..to + 1].count(part => part.is_heading()), 1)
  if own == other { return none }
  groups.insert(other, groups.remove(own))
  (Plan { ..plan, parts: groups.flat_map(group => group) }, groups[..other].sum(it => it.size))
}

// The heading above a part, if it has a rule.
fn ruling_heading(plan: Plan, at: Size) -> Part? {
  heading = try plan.parts[..at].last_where(part => part.is_heading())
  if heading.rule is none or plan.parts[at].is_heading() { none } else { heading }
}

// Each way that a part may be typed once it has a heading's rule too. Where brackets go is left to
// the test of who is asked.
fn with_rule_added(part: Part, heading: Part) -> List<Part> {
  (some(added), some(words)) = (heading.rule, heading.typed_rule()) else panic("it has no rule")
  typings: List<Text> = match part.typed_rule() {
    none => [words]
    some(own) => [
      "{words} and {own}",
      "({words}) and {own}",
      "{words} and ({own})",
      "({words}) and ({own})",
    ]
  }

  typings.map(typing => {
    var joined = Part { ..part, rule: part.rule.map(own => Rule.all_of([added, own])) else added }
    joined.retype_rule(typing)
    joined
  })
}

// Every interview that a plan allows or, where that's too many, a sample.
type People { interviews: List<Interview>, is_sample: Bool = false }

// Makes a move in both the text and the plan, and returns the plan as it then is.
fn expect_move(plan: Plan, from: Size, to: Size, people: People) -> Plan {
  (reordered, landed) = after_moving(plan, from, to) else {
    expect move(plan.text(), from, to) fails Refusal {
      message: "A section moves as a whole, so take it past another heading.",
    }

    return plan
  }

  part = plan.parts[from]
  (left, entered) = (ruling_heading(plan, from), ruling_heading(reordered, landed))
  affected = people.interviews.filter(it => {
    not part.is_heading() and it.has(part.name) != part.is_for(reordered.parts[..landed], it)
  })

  loses = affected.any(it => it.has(part.name))
  may_differ = people.is_sample and left != entered
  may_gain = affected.any(it => not it.has(part.name)) or may_differ
  reasons = reordered.out_of_order()
    .map(((owner, needed)) => "“{owner}” relies on “{needed}”, so it has to come after it.")
  obstacles = left.map(heading => obstacles_to_keeping(heading, reordered, landed)) else []
  moved = move(plan.text(), from, to) catch refused {
    if not reasons.is_empty() {
      expect reasons.has(refused.message)
    } else if refused.message.contains("cut and paste") and entered is some(heading) {
      expect (loses or may_differ)
        and refused.message.contains("if {heading.typed_rule() else ""}, which")
    } else {
      expect may_gain and not loses and obstacles.any(it => refused.message.contains(it))
    }

    return plan
  }

  expect reasons == [] and not loses
  var meant = copy reordered, news = ""
  if moved.text == reordered.text() {
    expect affected == []
  } else {
    heading = left else panic("there was no condition to keep")
    expect may_gain and obstacles == []
    meant = with_rule_added(part, heading)
        .map(joined => reordered.with_part(landed, joined))
        .first_where(it => it.text() == moved.text)
      else panic("more than a rule was added:\n{moved.text}")
    news =
      " “{heading.typed_rule() else ""}” was added to its “ask if”, so the same people are asked."
  }

  expect moved.line == meant.first_line_of(landed) + part.opening()
  if part.is_heading() { return meant }

  number = meant.questions_above(landed).size + 1
  expect moved.report == "“{part.name}” is now question {number}.{news}"
  meant
}

// The reasons, in a refusal's words, that the question at `at` can't be given a heading's rule.
fn obstacles_to_keeping(heading: Part, plan: Plan, at: Size) -> List<Text> {
  needed = heading.rule?.relies_on() else []
  above = plan.questions_above(at).map(it => it.name)
  var obstacles = needed.filter(name => not above.has(name)).map(name => "relies on “{name}”")
  if needed.size + (plan.parts[at].rule?.relies_on() else []).size > 50 {
    obstacles.push("too long")
  }

  obstacles
}

test "a move keeps each question whole, and adds a condition or is refused just when it has to" {
  set_time_limit(120s)
  seed = each(0..120)
  bare = random_plan(seed, 2 + seed % 7)
  plan = each(bare, with_end_comments(bare, seed))
  everyone = People { interviews: plan.every_interview() }
  for from in 0..plan.parts.size {
    for to in 0..plan.parts.size { _ = expect_move(plan, from, to, everyone) }
  }
}

test "a move goes by what the numbers mean, however its conditions are written" {
  set_time_limit(120s)
  seed = each(0..120)
  plan = random_plan(seed, 2 + seed % 4, has_numbers: true)
  everyone = People { interviews: plan.every_interview() }
  for from in 0..plan.parts.size {
    for to in 0..plan.parts.size { _ = expect_move(plan, from, to, everyone) }
  }
}

test "a section for those over 17 takes a question for those who are 18 or more, and no wider one" {
  adults = "## Adults\nask if age > 17\nwork: What work do you do?"
  text = "{ages_and_prices}\n{adults}\n## Close\nresult: Result of the visit."
  (married, pregnant, work, last) = (2, 3, 8, 10)
  expect move(text, pregnant, work) fails Refusal { .. }
  expect move(text, married, 0) fails Refusal {
    message: "“married” relies on “age”, so it has to come after it.",
  }

  expect move(text, work, last).text.ends_with("work: What work do you do?\n  ask if age > 17")

  moved = move(text, married, work).text
  expect moved.lines().sorted() == text.lines().sorted()
  [_, age, check, ..] = paper_of(moved) else panic("it's longer")
  expect age.options[1..].map(it => "{it.choice.words}: {it.instruction else "on"}")
    == ["If 12 to 14: Go to 4", "If 15 to 49: on", "If 50 to 95: Go to 4", "Don't know: Go to 4"]
  expect check.number == "2a"
  expect check.clauses.map(it => it.text) == ["Code 2 (Female) is circled at question 1."]
}

test "the printed form still asks the right questions after each of many moves" {
  set_time_limit(120s)
  seed = each(0..30)
  var rng = random.new(-seed)
  var plan = random_plan(seed, if seed == 0 { 120 } else { 20 }, has_numbers: seed >= 20)
  sample = People {
    interviews: List.filled_by(200, i => plan.random_interview(i)),
    is_sample: true,
  }

  for _ in 0..25 {
    from = rng.below(plan.parts.size)
    plan = expect_move(plan, from, (from + rng.below(13) - 6).floor_mod(plan.parts.size), sample)
    paper = paper_of(plan.text())
    for respondent in 0..10 {
      _ = expect_interview(paper, plan, plan.random_interview(respondent))
    }
  }
}

test "after any move, the skips take every respondent through the same questions as before" {
  set_time_limit(120s)
  seed = each(0..300)
  plan = with_end_comments(random_plan(seed, 2 + seed % 5), seed)
  interviews = plan.every_interview()
  for from in 0..plan.parts.size {
    for to in 0..plan.parts.size {
      moved = move(plan.text(), from, to) catch _ { continue }
      (reordered, _) = after_moving(plan, from, to) else panic("it should have been refused")
      form = accepted(moved.text).form
      for interview in interviews {
        record = record_of(reordered, interview)
        expect follow(form, record).record == record
      }
    }
  }
}

// Moves c out of its section, and returns its condition.
fn moved_out(section: Str, own: Str) -> Text {
  text = "a: A?\n1\n2\n3\nb: B?\n1\n2\n## S\nask if {section}\nc: C?\nask if {own}\n## T"
  move(text, 3, 4).text.cut_last_text("ask if ").1 else ""
}

test "conditions are joined with brackets only where an “or” needs them" {
  expect moved_out("a = 1 OR 2", "not b = 1") == "(a = 1 OR 2) and not b = 1"
  expect moved_out("(a = 1) or (a = 2)", "(b = 1 or a = 3)")
    == "((a = 1) or (a = 2)) and (b = 1 or a = 3)"
}

test "a move is refused if the joined condition would have too many parts, or be too deep" {
  half = "b = 1{" and b = 1".repeat(24)}"
  expect moved_out(half.replace("b", "a"), half).count("=") == 50
  too_long = "“c” would have to keep its section’s condition, and its own would then be too long."
  expect moved_out("a = 1 and {half}", half) fails Refusal {
    message: "{too_long} A condition can have at most 50 parts.",
  }

  expect moved_out("a = 1", "b = 1 or {"not ".repeat(29)}a = 2") fails Refusal {
    message: "{too_long} This condition is nested too deeply.",
  }
}

test "a question with a tangled condition can go to and fro, and gets its section's just once" {
  set_time_limit(120s)
  var rng = random.new(each(0..10))
  questions = List.filled_by(24, at => "q{at}: Well?\n1\n2\n3\n").join("")
  tangles = List.filled_by(2, _ => {
    groups = List.filled_by(8, _ => List.filled_by(3, _ => "q{rng.below(24)} = {1 + rng.below(3)}"))
    groups.map(group => group.join(" and ")).join(" or ")
  })

  out = move("{questions}## S\nask if {tangles[0]}\nc: C?\nask if {tangles[1]}\n## T", 25, 26).text
  expect out.ends_with("## T\nc: C?\nask if ({tangles[0]}) and ({tangles[1]})")
  expect move(move(out, 26, 25).text, 25, 26).text == out
}

test "where it's too tangled to tell that two sections ask the same people, a move is refused" {
  questions = List.filled_by(48, at => "q{at}: Well?\n1\n2\n").join("")
  first = List.filled_by(24, at => "q{at} = 1 and q{at + 24} = 1").join(" or ")
  text = "{questions}## S\nask if {first}\nc: C?\n## T\nask if "
  expect move("{text}{first}", 49, 50).report == "“c” is now question 49."
  expect move("{text}{first.replace("= 1", "!= 2")}", 49, 50) fails Refusal { .. }
}

fn cuts_off(ending: Str, name: Str) -> Text {
  "“{ending}” can end the interview, which could then keep “{name}” from people who are asked it now. If that’s what you mean, cut and paste."
}

fn lets_through(ending: Str, name: Str) -> Text {
  "“{ending}” can end the interview, and “{name}” could then be put to people who aren’t asked it now. If that’s what you mean, cut and paste."
}

fn outcome(text: Str, from: Size, to: Size) -> Text {
  move(text, from, to).report catch refused { refused.message }
}

test "a move past an ending is refused if it would change who is asked, whichever of the two moves" {
  (consent, age, water, source, parent, nets) = (0, 1, 2, 3, 4, 6)
  text = consent_and_parent
  for (from, to, message) in [
    (age, consent, lets_through("consent", "age")),
    (consent, age, lets_through("consent", "age")),
    (source, parent, cuts_off("parent", "source")),
    (parent, source, cuts_off("parent", "source")),
    (nets, parent, lets_through("parent", "nets")),
    (water, nets, lets_through("parent", "nets")),
  ] {
    expect outcome(text, from, to) == message
  }

  expect outcome(text, source, age) == "“source” is now question 2."
  expect outcome(text, parent, parent + 1) == "“parent” is now question 4."
}

test "a question may pass an ending that's only for other people, and keeps its section's condition" {
  text = "{consent_and_parent}\n## Adults\nask if age >= 18\nwork: What work do you do?"
  (parent, work) = (4, 9)
  moved = move(text, work, parent).text
  expect moved.contains("work: What work do you do?\n  ask if age >= 18\n\nparent:")
  expect outcome(text.replace(">= 18", ">= 17"), work, parent) == lets_through("parent", "work")
}

fn asks_the_same(plan: Plan, interviews: [Interview]) -> Bool {
  if not plan.out_of_order().is_empty() { return false }
  for at, part in plan.parts {
    if part.is_heading() { continue }
    if interviews.any(it => it.has(part.name) != part.is_for(plan.parts[..at], it)) { return false }
  }

  true
}

test "with endings too, a move adds a condition or is refused just when it has to" {
  set_time_limit(120s)
  seed = each(0..200)
  plan = with_endings(random_plan(seed, 2 + seed % 5, has_numbers: seed % 4 == 0), seed)
  interviews = plan.every_interview()
  for from in 0..plan.parts.size {
    for to in 0..plan.parts.size {
      (reordered, landed) = after_moving(plan, from, to) else continue
      var keeping = copy reordered
      if ruling_heading(plan, from)?.rule is some(kept) {
        own = keeping.parts[landed].rule
        keeping.parts[landed].rule = own.map(it => Rule.all_of([kept, it])) else kept
      }

      is_safe = asks_the_same(reordered, interviews)
      moved = move(plan.text(), from, to) catch refused {
        expect not is_safe and not asks_the_same(keeping, interviews)
        expect_true_of_endings(refused.message, plan, interviews, reordered)
        continue
      }

      expect (moved.text == reordered.text()) == is_safe
      form = accepted(moved.text).form
      for interview in interviews {
        // This respondent would also answer the questions that they shouldn't be asked.
        record = record_of(reordered, interview)
        replies =
          List.filled_by(record.size, at => some(record[at] else form.rows[at].exits[0].values.low))
        expect follow(form, replies).record == record
      }
    }
  }
}

// A refusal that blames an ending names two questions that would swap, and someone is affected.
fn expect_true_of_endings(message: Str, plan: Plan, interviews: [Interview], reordered: Plan) {
  if not message.contains("can end the interview") { return }
  [_, ending, _, name, ..] =
    message.replace("”", "“").split_text("“").list().map(it => Text(it)) else panic("it names two")
  is_cut_off = message == cuts_off(ending, name)
  for (order, is_ending_first) in [(plan, not is_cut_off), (reordered, is_cut_off)] {
    [first, _] =
      order.questions().filter(it => it.name == ending or it.name == name) else panic("they differ")
    expect (first.name == ending) == is_ending_first
  }

  [part] = plan.questions().filter(it => it.name == ending) else panic("it's there")
  expect interviews.any(it => part.has_ended(it) and it.has(name) == is_cut_off)
}

fn outcome_of_move(text: Str, from: Size, to: Size) -> Text {
  moved = move(text, from, to) catch refused { return refused.message }
  "{moved.report}\n{moved.text}"
}

test "a move does the same with any kinds of space" {
  set_time_limit(120s)
  seed = each(0..40)
  plan = with_end_comments(with_endings(random_plan(seed, 5), seed, one_in: 8), seed)
  text = without_other_spaces(plan.text().replace("\n", " \n"))
  mixed = with_mixed_spaces(text, seed)
  for from in 0..plan.parts.size {
    for to in 0..plan.parts.size {
      expect without_other_spaces(outcome_of_move(mixed, from, to))
        == outcome_of_move(text, from, to)
    }
  }
}
