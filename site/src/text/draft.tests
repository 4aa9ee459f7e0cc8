fn problems_in(text: Str) -> List<Text> {
  Draft(text).problems.map(problem => "{problem.line}: {problem.message}")
}

test "lines are gathered into a cover, sections and questions" {
  draft = Draft("""
    # Nets
    Village: ___
    has: Any nets?
      01 Yes
      02 No

    ## Use
      ask if has = 1
    // Taken from last year's form.
    who: Who sleeps under it?
      > Write every name.
    """)
  expect draft.problems == [] and draft.title == "Nets" and draft.cover == ["Village: ___"]
  [has, who] = draft.entries else panic("there are two questions")
  expect has.answers[1] == Answer { line: 4, code: 2, digits: "02", label: "No" }
  expect (has.line, has.last_line, has.section) == (2, 4, none)
  expect who.section == 0 and who.is_written_in() and who.notes == ["Write every name."]
  expect draft.sections[0].ask_if == AskIf { line: 7, text: "has = 1" } and who.ask_if is none
}

test "names and codes can't be used twice" {
  expect problems_in("a: One?\nA: Two?\n1 Yes\n01 No")
    == ["1: Question 1 is already named “A”.", "3: “A” already has an answer with the code 1."]
}

test "a line that's out of place is refused, and not dropped" {
  text = each(
    "# Title\n1 Yes",
    "# Title\n# Another",
    "a: One?\n## Section\n1 Yes",
    "a: One?\n## Section\n> A skip would jump past this.",
    "a: One?\nYes",
    "a: One?\n1 Yes\nWhy? ___",
    "a: One?\n[__] years\n98 Don't know",
    "a: One?\n99999999999999999999 Many",
    "a: One?\nask if b = 1\nask if b = 2",
    "not: One?",
    "a:",
  )
  expect Draft(text).problems.map(problem => problem.line) == [text.lines().size - 1]
}

test "any text can be read, and each of its questions can be answered" (lines: List<Text>) {
  expect Draft(lines.join("\nq: ")).entries.all(entry => not entry.answers.is_empty())
  _ = Draft(lines.join("\n"))
}

test "a condition that's typed above its question isn't given to the one before" {
  expect problems_in("a: A?\n1\nb: B?\n\nask if a = 1\nc: C?")
    == ["4: Put “ask if” under its question or heading, with no blank line between."]
}

test "a condition under a line that only looks like a question isn't given to the one before" {
  rest = each("\nage: [__] years", "1 Yes\n2 No\n\n3. How many nets?")
  text = "consent: May I?\n1\n2\nb: B?\n{rest}\nask if consent = 1"
  expect Draft(text).problems.map(problem => problem.line) == [text.lines().size - 1]
  expect problems_in(text)[0].contains("Line {text.lines().size - 1} isn’t a question")
}
