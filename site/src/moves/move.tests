// Moves whose results were worked out by hand. model.tests tries every move in generated surveys.
import random
import ../paper/interviewer { paper_of }
import ../text/example
import ../text/fixtures { ages_and_prices, consent_and_parent }

const sections = "a: A?\n1\n## S\nask if a = 1\nb: B?\nc: C?\nask if b asked\n## T\nd: D?\ne: E?"

// What moves.

fn names(text: Str) -> Text { outline(Draft(text)).map(item => item.name).join(" ") }

test "a question takes its answers and its comment, and leaves the spacing" {
  moved = move("# Title\n\na: A?\n  1 Yes\n\n// Why\nb: B?\n  > Probe.", 1, 0)
  expect moved.text == "# Title\n\n// Why\nb: B?\n  > Probe.\n\na: A?\n  1 Yes"
  expect (moved.line, moved.report) == (3, "“b” is now question 1.")
}

test "a section moves whole, and takes in no other question" {
  expect names(move(sections, 1, each(4, 5, 6)).text) == "a T d e S b c"
  expect names(move(sections, 4, each(0, 1, 3)).text) == "a T d e S b c"
  expect move(sections, 1, each(0, 2)) fails Refusal { .. }
}

fn without_condition(text: Str, name: Str) -> Text {
  var lines = text.lines()
  if outline(Draft(text)).first_where(item => item.id == name)?.ask_if is some(own) {
    _ = lines.remove(own.line)
  }

  lines.join("\n")
}

test "no move loses a line, a question lands where it's dropped, and conditions don't pile up" {
  text = example.water_and_nets
  (from, to) = (each(0..22), each(0..22))
  moved = move(text, from, to) catch _ { return }
  item = outline(Draft(text))[from]
  is_added_to = moved.report.contains("was added")
  if not is_added_to { expect moved.text.lines().sorted() == text.lines().sorted() }
  if item.question is none { return }
  expect outline(Draft(moved.text))[to].id == item.id

  back = move(moved.text, to, from).text
  expect back.lines().sorted() == moved.text.lines().sorted()
  expect move(back, from, to).text == moved.text
  if is_added_to {
    expect without_condition(back, item.name) == without_condition(text, item.name)
  } else {
    expect back == text
  }
}

// Conditions that would come too early.

test "a move is refused if it puts a condition before what it relies on" {
  expect move(sections, 3, 2) fails Refusal {
    message: "“c” relies on “b”, so it has to come after it.",
  }

  expect move(sections, 0, 6) fails Refusal {
    message: "“S” relies on “a”, so it has to come after it.",
  }
}

test "a refusal doesn't blame a question for being named like a word of the condition" {
  expect move("a: A?\nb: B?\nask if a skipped\nskipped: Did you skip a meal?", 1, 0) fails Refusal {
    message: "“b” relies on “a”, so it has to come after it.",
  }
}

// Leaving and entering a section.

test "the author is told what was added, and nothing is added where it isn't needed" {
  text = "a: A?\n1\n2\n## S\nask if a = 1 // Why\nb: B?\nc: C?\nask if b asked\nd: D?\n## T"
  expect move(text, 3, 5).report == "“c” is now question 4."
  expect move("{text}\nask if a != 2", 4, 5).report == "“d” is now question 4."

  moved = move(text, 4, 5)
  expect moved.text.ends_with("## T\nd: D?\n  ask if a = 1")
  expect moved.report
    == "“d” is now question 4. “a = 1” was added to its “ask if”, so the same people are asked."
}

test "a section for those over 17 takes a question for those who are 18 or more, and no wider one" {
  adults = "## Adults\nask if age > 17\nwork: What work do you do?"
  text = "{ages_and_prices}\n{adults}\n## Close\nresult: Result of the visit."
  (married, pregnant, work, last) = (2, 3, 8, 10)
  expect move(text, pregnant, work) fails Refusal { .. }
  expect move(text, married, 0) fails Refusal {
    message: "“married” relies on “age”, so it has to come after it.",
  }

  expect move(text, work, last).text.ends_with("work: What work do you do?\n  ask if age > 17")

  moved = move(text, married, work).text
  expect moved.lines().sorted() == text.lines().sorted()
  [_, age, check, ..] = paper_of(moved) else panic("it's longer")
  expect age.options[1..].map(it => "{it.choice.words}: {it.instruction else "on"}")
    == ["If 12 to 14: Go to 4", "If 15 to 49: on", "If 50 to 95: Go to 4", "Don't know: Go to 4"]
  expect check.number == "2a"
  expect check.clauses.map(it => it.text) == ["Code 2 (Female) is circled at question 1."]
}

// Moves c out of its section, and returns its condition.
fn moved_out(section: Str, own: Str) -> Text {
  text = "a: A?\n1\n2\n3\nb: B?\n1\n2\n## S\nask if {section}\nc: C?\nask if {own}\n## T"
  move(text, 3, 4).text.cut_last_text("ask if ").1 else ""
}

test "conditions are joined with brackets only where an “or” needs them" {
  expect moved_out("a = 1 OR 2", "not b = 1") == "(a = 1 OR 2) and not b = 1"
  expect moved_out("(a = 1) or (a = 2)", "(b = 1 or a = 3)")
    == "((a = 1) or (a = 2)) and (b = 1 or a = 3)"
}

test "a move is refused if the joined condition would have too many parts, or be too deep" {
  half = "b = 1{" and b = 1".repeat(24)}"
  expect moved_out(half.replace("b", "a"), half).count("=") == 50
  too_long = "“c” would have to keep its section’s condition, and its own would then be too long."
  expect moved_out("a = 1 and {half}", half) fails Refusal {
    message: "{too_long} A condition can have at most 50 parts.",
  }

  expect moved_out("a = 1", "b = 1 or {"not ".repeat(29)}a = 2") fails Refusal {
    message: "{too_long} This condition is nested too deeply.",
  }
}

test "a question with a tangled condition can go to and fro, and gets its section's just once" {
  set_time_limit(120s)
  var rng = random.new(each(0..10))
  questions = List.filled_by(24, at => "q{at}: Well?\n1\n2\n3\n").join("")
  tangles = List.filled_by(2, _ => {
    groups = List.filled_by(8, _ => List.filled_by(3, _ => "q{rng.below(24)} = {1 + rng.below(3)}"))
    groups.map(group => group.join(" and ")).join(" or ")
  })

  out = move("{questions}## S\nask if {tangles[0]}\nc: C?\nask if {tangles[1]}\n## T", 25, 26).text
  expect out.ends_with("## T\nc: C?\nask if ({tangles[0]}) and ({tangles[1]})")
  expect move(move(out, 26, 25).text, 25, 26).text == out
}

test "where it's too tangled to tell that two sections ask the same people, a move is refused" {
  questions = List.filled_by(48, at => "q{at}: Well?\n1\n2\n").join("")
  first = List.filled_by(24, at => "q{at} = 1 and q{at + 24} = 1").join(" or ")
  text = "{questions}## S\nask if {first}\nc: C?\n## T\nask if "
  expect move("{text}{first}", 49, 50).report == "“c” is now question 49."
  expect move("{text}{first.replace("= 1", "!= 2")}", 49, 50) fails Refusal { .. }
}

// Passing an ending.

pub fn cuts_off(ending: Str, name: Str) -> Text {
  "“{ending}” can end the interview, which could then keep “{name}” from people who are asked it now. If that’s what you mean, cut and paste."
}

fn lets_through(ending: Str, name: Str) -> Text {
  "“{ending}” can end the interview, and “{name}” could then be put to people who aren’t asked it now. If that’s what you mean, cut and paste."
}

test "a move past an ending is refused if it would change who is asked, whichever of the two moves" {
  (consent, age, water, source, parent, nets) = (0, 1, 2, 3, 4, 6)
  text = consent_and_parent
  for (from, to, message) in [
    (age, consent, lets_through("consent", "age")),
    (consent, age, lets_through("consent", "age")),
    (source, parent, cuts_off("parent", "source")),
    (parent, source, cuts_off("parent", "source")),
    (nets, parent, lets_through("parent", "nets")),
    (water, nets, lets_through("parent", "nets")),
  ] {
    expect move(text, from, to) fails Refusal { message: message }
  }

  expect move(text, source, age).report == "“source” is now question 2."
  expect move(text, parent, parent + 1).report == "“parent” is now question 4."
}

test "a question may pass an ending that's only for other people, and keeps its section's condition" {
  text = "{consent_and_parent}\n## Adults\nask if age >= 18\nwork: What work do you do?"
  (parent, work) = (4, 9)
  moved = move(text, work, parent).text
  expect moved.contains("work: What work do you do?\n  ask if age >= 18\n\nparent:")
  expect move(text.replace(">= 18", ">= 17"), work, parent) fails Refusal {
    message: lets_through("parent", "work"),
  }
}
