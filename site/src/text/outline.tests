import ./example

fn names(text: Str) -> Text { outline(Draft(text)).map(item => item.name).join(" ") }

const sections = "a: A?\n1\n## S\nask if a = 1\nb: B?\nc: C?\nask if b asked\n## T\nd: D?\ne: E?"

test "a question takes its answers and its comment, and leaves the spacing" {
  moved = move("# Title\n\na: A?\n  1 Yes\n\n// Why\nb: B?\n  > Probe.", 1, 0)
  expect moved.text == "# Title\n\n// Why\nb: B?\n  > Probe.\n\na: A?\n  1 Yes"
  expect (moved.line, moved.report) == (3, "“b” is now question 1.")
}

test "a move is refused if it puts a condition before what it relies on" {
  expect move(sections, 3, 2) fails Refusal {
    message: "“c” relies on “b”, so it has to come after it.",
  }

  expect move(sections, 0, 6) fails Refusal {
    message: "“S” relies on “a”, so it has to come after it.",
  }
}

test "a section moves whole, and takes in no other question" {
  expect names(move(sections, 1, each(4, 5, 6)).text) == "a T d e S b c"
  expect names(move(sections, 4, each(0, 1, 3)).text) == "a T d e S b c"
  expect move(sections, 1, each(0, 2)) fails Refusal { .. }
}

test "the author is told when a move changes who is asked" {
  expect move(sections, 5, 4).report
    == "“d” is now question 4. Its new section is only asked if a = 1."
  expect move(sections, 3, 6).report
    == "“c” is now question 5. Its old section’s condition no longer applies."
}

test "no move loses a line, and a question lands where it's dropped" {
  text = example.water_and_nets
  (from, to) = (each(0..22), each(0..22))
  moved = move(text, from, to) catch _ { return }
  expect moved.text.lines().sorted() == text.lines().sorted()

  item = outline(Draft(text))[from]
  if item.question is none { return }
  expect outline(Draft(moved.text))[to].id == item.id
  expect move(moved.text, to, from).text == text
}
