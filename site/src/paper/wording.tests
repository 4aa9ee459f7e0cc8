import ../text/ask_if { read_condition }
import ../rules/survey { Question }

fn words_for(ask_if: Str) -> List<Text> {
  typed = Draft("a: A?\n1 Yes\n2 No\nb: B?\n01 Tap\n02 Well\n03\n04\n96 Other ___")
  offered = typed.entries.map(entry => Question { codes: entry.answers.map(answer => answer.code) })
  clauses(typed, read_condition(ask_if, typed, offered, 2))
    .map(clause => "{"-".repeat(clause.depth)}{clause.text}")
}

expect words_for("b = 1, 2, 96")
  == ["Code 01 (Tap), 02 (Well) or 96 (Other) is circled at question 2."]

expect words_for("a != 1") == ["Code 2 (No) is circled at question 1."]
expect words_for("b != 1") == ["A code other than 01 (Tap) is circled at question 2."]
expect words_for("not b != 1") == ["No code other than 01 (Tap) is circled at question 2."]
expect words_for("not a = 1") == ["Code 1 (Yes) is not circled at question 1."]
expect words_for("not b = 3, 4") == ["None of the codes 03 or 04 is circled at question 2."]

expect words_for("a asked and not (b asked and a = 2) and b = 3") == [
  "All of these:",
  "-Question 1 was asked.",
  "-At least one of these:",
  "--Question 2 was skipped.",
  "--Code 2 (No) is not circled at question 1.",
  "-Code 03 is circled at question 2.",
]
