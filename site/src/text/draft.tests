fn problems_in(text: Str) -> List<Text> {
  Draft(text).problems.map(problem => "{problem.line}: {problem.message}")
}

test "lines are gathered into a cover, sections and questions" {
  draft = Draft("""
    # Nets
    Village: ___
    has: Any nets?
      01 Yes
      02 No

    ## Use
      ask if has = 1
    // Taken from last year's form.
    who: Who sleeps under it?
      > Write every name.
    """)
  expect draft.problems == [] and draft.title == "Nets" and draft.cover == ["Village: ___"]
  [has, who] = draft.entries else panic("there are two questions")
  expect has.answers[1] == Answer { line: 4, code: 2, digits: "02", label: "No" }
  expect (has.line, has.last_line, has.section) == (2, 4, none)
  expect who.section == 0 and who.write_in is not none and who.notes == ["Write every name."]
  expect draft.sections[0].ask_if == AskIf { line: 7, text: "has = 1" } and who.ask_if is none
}

test "any text can be read, and each of its questions can be answered" (lines: List<Text>) {
  expect Draft(lines.join("\nq: ")).entries.all(entry => entry.has_answer())
  _ = Draft(lines.join("\n"))
}

test "names and codes can't be used twice" {
  expect problems_in("a: One?\nA: Two?\n1 Yes\n01 No")
    == ["1: Question 1 is already named “A”.", "3: “A” already has an answer with the code 1."]
}

test "a line that's out of place is refused, and not dropped" {
  text = each(
    "# Title\n1 Yes",
    "# Title\n# Another",
    "a: One?\n## Section\n1 Yes",
    "a: One?\n## Section\n> A skip would jump past this.",
    "a: One?\nYes",
    "a: One?\n1 Yes\nWhy? ___",
    "a: One?\n[__] years\n98 Don't know",
    "a: One?\n99999999999999999999 Many",
    "a: One?\nask if b = 1\nask if b = 2",
    "not: One?",
    "a:",
  )
  expect Draft(text).problems.map(problem => problem.line) == [text.lines().size - 1]
}

// A condition that's cut off from its question.

test "a condition that's typed above its question isn't given to the one before" {
  expect problems_in("a: A?\n1\nb: B?\n\nask if a = 1\nc: C?")
    == ["4: Put “ask if” under its question or heading, with no blank line between."]
}

test "a condition under a line that only looks like a question isn't given to the one before" {
  rest = each("\nage: [__] years", "1 Yes\n2 No\n\n3. How many nets?")
  text = "consent: May I?\n1\n2\nb: B?\n{rest}\nask if consent = 1"
  expect Draft(text).problems.map(problem => problem.line) == [text.lines().size - 1]
  expect problems_in(text)[0].contains("Line {text.lines().size - 1} isn’t a question")
}

test "a line that's refused is never taken for a question that was mistyped" {
  expect problems_in("a: A?\n1 Yes\n\n1 No\nask if a = 1")[1]
    == "4: Put “ask if” just under the question that it’s for, above any answers."
}

// A number's boxes, range and codes.

fn range_of(answer: Str) -> (Int, Int)? {
  draft = Draft("a: How many?\n{answer}")
  expect draft.problems == []
  draft.entries[0].boxes.map(boxes => (boxes.range.low, boxes.range.high))
}

test range_of {
  "[_]"                                   => (0, 9)
  "About [_________] shillings"           => (0, 999_999_999)
  "[__]\n100 More"                        => (0, 99)
  "[__] years\nallow 12-95\n96 Older\n> Probe.\n98 Don't know" => (12, 95)
  "[__]\n// As last year.\nALLOW 05 – 99" => (5, 99)
  "[__]\nallow 7-7"                       => (7, 7)
  "[__________]"                          => none
  "[__] / [__] / [____]"                  => none
  "[__].[_] kg"                           => none
  "[__] of ___"                           => none
  "1 [__] days"                           => none
}

test "an “allow” is refused if it runs backwards or doesn't fit, and its codes aren't blamed" {
  (range, message) = each(
    ("95-12", "Put the lower number first, as in “allow 12-95”."),
    ("12-100", "100 doesn’t fit the boxes, which hold up to 99."),
    (
      each("", "12", "-1-5", "1.5-9", "1-5, 9", "1-99999999999999999999"),
      "Give the lowest and highest numbers, as in “allow 1-99”.",
    ),
  )
  expect problems_in("a: Age?\n[__]\nallow {range}\n98 Don't know") == ["2: {message}"]
}

test "an “allow” is refused anywhere but just under a number's boxes" {
  above = each(
    "# Title",
    "House [__]",
    "a: A?",
    "a: A?\n2 Female",
    "a: A?\n___",
    "a: A?\n[__] / [__]",
    "a: A?\n[_]\n",
    "a: A?\n[_]\n> Probe.",
    "a: A?\n[_]\n98",
    "a: A?\n[_]\nallow 1-5",
    "a: A?\n[_]\n## Section",
    "a: A?\n[_]\nb: B?",
  )
  [problem] = Draft("{above}\nallow 1-2").problems else panic("there's one problem")
  expect problem.line == above.count("\n") + 1 and problem.message.starts_with("Put “allow” just")
}

test "a code that isn't above the whole range is refused, with what to do about it" {
  rule = "A code has to be above all the numbers, which here are"
  expect problems_in("a: Age?\n[__]\n98 Don't know") == [
    "2: {rule} 0 to 99. Use a code above 99, or narrow them with a line such as “allow 0-97” just under the boxes.",
  ]
  expect problems_in("a: Age?\n[__]\nallow 12-98\n98 Don't know")[0].contains("“allow 12-97”")
  expect problems_in("a: Age?\n[__]\nallow 12-95\n8 Don't know")
    == ["3: {rule} 12 to 95. Use a code above 95."]
}
