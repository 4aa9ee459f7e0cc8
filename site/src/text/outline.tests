import random
import ./author { random_plan, with_end_comments }
import ./example
import ./fixtures { accepted, sheet_of }
import ./plans { Part, Plan }
import ../paper/interviewer { expect_interview, printed }
import ../paper/layout { lay_out }
import ../rules/route { follow }

fn names(text: Str) -> Text { outline(Draft(text)).map(item => item.name).join(" ") }

const sections = "a: A?\n1\n## S\nask if a = 1\nb: B?\nc: C?\nask if b asked\n## T\nd: D?\ne: E?"

test "a question takes its answers and its comment, and leaves the spacing" {
  moved = move("# Title\n\na: A?\n  1 Yes\n\n// Why\nb: B?\n  > Probe.", 1, 0)
  expect moved.text == "# Title\n\n// Why\nb: B?\n  > Probe.\n\na: A?\n  1 Yes"
  expect (moved.line, moved.report) == (3, "“b” is now question 1.")
}

test "a move is refused if it puts a condition before what it relies on" {
  expect move(sections, 3, 2) fails Refusal {
    message: "“c” relies on “b”, so it has to come after it.",
  }

  expect move(sections, 0, 6) fails Refusal {
    message: "“S” relies on “a”, so it has to come after it.",
  }
}

test "a refusal doesn't blame a question for being named like a word of the condition" {
  expect move("a: A?\nb: B?\nask if a skipped\nskipped: Did you skip a meal?", 1, 0) fails Refusal {
    message: "“b” relies on “a”, so it has to come after it.",
  }
}

test "a section moves whole, and takes in no other question" {
  expect names(move(sections, 1, each(4, 5, 6)).text) == "a T d e S b c"
  expect names(move(sections, 4, each(0, 1, 3)).text) == "a T d e S b c"
  expect move(sections, 1, each(0, 2)) fails Refusal { .. }
}

test "the author is told when a move changes who is asked" {
  expect move(sections, 5, 4).report
    == "“d” is now question 4. Its new section is only asked if a = 1."
  expect move(sections, 3, 6).report
    == "“c” is now question 5. Its old section’s condition no longer applies."
}

test "no move loses a line, and a question lands where it's dropped" {
  text = example.water_and_nets
  (from, to) = (each(0..22), each(0..22))
  moved = move(text, from, to) catch _ { return }
  expect moved.text.lines().sorted() == text.lines().sorted()

  item = outline(Draft(text))[from]
  if item.question is none { return }
  expect outline(Draft(moved.text))[to].id == item.id
  expect move(moved.text, to, from).text == text
}

// The plan that a move should give, and where the part lands. It's none if a section stays put.
fn after_moving(plan: Plan, from: Size, to: Size) -> (Plan, Size)? {
  if not plan.parts[from].is_heading() {
    var parts = copy plan.parts
    parts.insert(to, parts.remove(from))
    return (Plan { ..plan, parts }, to)
  }

  // The first group has the questions above every heading, and stays at the top.
  var groups: List<List<Part>> = [[]]
  for part in plan.parts {
    if part.is_heading() { groups.push([]) }
    groups[groups.size - 1].push(part)
  }

  own = plan.parts[..from + 1].count(part => part.is_heading())
  other = max(plan.parts[..to + 1].count(part => part.is_heading()), 1)
  if own == other { return none }
  groups.insert(other, groups.remove(own))
  (Plan { ..plan, parts: groups.flat_map(group => group) }, groups[..other].sum(it => it.size))
}

fn section_ask_if(plan: Plan, at: Size) -> Text? {
  heading = try plan.parts[..at].last_where(part => part.is_heading())
  Text((try heading.typed.cut_text("sk if ").1).cut_text("//").0.replace("\u{a0}", "").trim())
}

// Makes a move in both the text and the plan, and returns the plan as it then is.
fn expect_move(plan: Plan, from: Size, to: Size) -> Plan {
  (meant, landed) = after_moving(plan, from, to) else {
    expect move(plan.text(), from, to) fails Refusal {
      message: "A section moves as a whole, so take it past another heading.",
    }

    return plan
  }

  reasons = meant.out_of_order()
    .map(((owner, needed)) => "“{owner}” relies on “{needed}”, so it has to come after it.")
  moved = move(plan.text(), from, to) catch refused {
    expect reasons.has(refused.message)
    return plan
  }

  expect reasons == []
  expect moved.text == meant.text()

  part = plan.parts[from]
  above = Plan { ..meant, parts: meant.parts[..landed] }.text()
  comments = if part.typed.starts_with("//") { 1 } else { 0 }
  expect moved.line == above.bytes.count(byte => byte == '\n') + comments
  if part.is_heading() { return meant }

  number = meant.parts[..landed + 1].count(it => not it.is_heading())
  warning = match section_ask_if(meant, landed) {
    now if now == section_ask_if(plan, from) => ""
    some(now) => " Its new section is only asked if {now}."
    none => " Its old section’s condition no longer applies."
  }

  expect moved.report == "“{part.name}” is now question {number}.{warning}"
  meant
}

test "a move keeps each question whole, and is refused just when it would break a condition" {
  seed = each(0..120)
  bare = random_plan(seed, 2 + seed % 7)
  plan = each(bare, with_end_comments(bare, seed))
  for from in 0..plan.parts.size {
    for to in 0..plan.parts.size { _ = expect_move(plan, from, to) }
  }
}

test "the printed form still asks the right questions after each of many moves" {
  set_time_limit(120s)
  seed = each(0..20)
  var rng = random.new(-seed), plan = random_plan(seed, if seed == 0 { 120 } else { 20 })
  for _ in 0..25 {
    from = rng.below(plan.parts.size)
    plan = expect_move(plan, from, (from + rng.below(13) - 6).floor_mod(plan.parts.size))
    paper = printed(lay_out(accepted(plan.text())))
    for respondent in 0..10 {
      _ = expect_interview(paper, plan, plan.random_interview(respondent))
    }
  }
}

test "after any move, the skips take every respondent through the same questions as before" {
  set_time_limit(120s)
  seed = each(0..300)
  plan = with_end_comments(random_plan(seed, 2 + seed % 5), seed)
  interviews = plan.every_interview()
  for from in 0..plan.parts.size {
    for to in 0..plan.parts.size {
      moved = move(plan.text(), from, to) catch _ { continue }
      (reordered, _) = after_moving(plan, from, to) else panic("it should have been refused")
      form = accepted(moved.text).form
      for interview in interviews {
        sheet = sheet_of(reordered, interview)
        expect follow(form, sheet).sheet == sheet
      }
    }
  }
}
