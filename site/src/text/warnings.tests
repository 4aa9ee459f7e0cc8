// Which lines get a warning, and how the page shows it.
import test_tabs { BrowserTab, css }
import ./author { random_plan, with_end_comments }
import ./draft { Problem }
import ./example
import ./fixtures { accepted, ages_and_prices, consent_and_parent }
import ./plans { Plan, TypedLine }
import ./questionnaire { read_questionnaire }
import ../views/fixtures as page { field, lines_of, nets, open_and_type, open_with }
import ../views/sheet { directions }

const for_no_question =
  "This “ask if” applies to no question, since a section ends at the next heading."

const skips_nothing = "This arrow is printed as typed, and skips nothing. To skip a question, give it an “ask if”. To end the interview, finish the line with “-> end”."

// A section's condition that applies to no question.

// Part B has a condition, at line 6, and no questions.
const empty_part_b: Str = """
  consent: May I begin?
    1 Yes
    2 No

  ## Part B
    ask if consent = 1

  ## Nets

  nets: Do you have a net?
    1 Yes
    2 No
  """

// Whether a part is a heading that has a rule, and no question under it.
fn has_idle_rule(plan: Plan, at: Size) -> Bool {
  plan.parts[at].is_heading()
    and plan.parts[at].rule is not none
    and plan.parts.get(at + 1)?.is_heading() != false
}

test "just the conditions that apply to no question get a warning that says so, at their lines" {
  seed = each(0..300)
  plan = with_end_comments(random_plan(seed, 2 + seed % 12), seed)
  var expected = List<Int>()
  for at, part in plan.parts {
    if has_idle_rule(plan, at) and part.find(:ask_if) is some(line) {
      expected.push(plan.first_line_of(at) + line)
    }
  }

  warnings = accepted(plan.text()).warnings()
  expect warnings.filter(it => it.message == for_no_question).map(it => it.line) == expected
}

test "a condition on a section with no questions gets a warning, and the form stays as it is"
    with test_tabs {
  tab = open_with(empty_part_b)
  expect tab.texts(css(".problem")) == ["Line 6. {for_no_question}"]
  expect tab.texts(css(".line.doubtful")) == ["ask if consent = 1"]
  expect tab.texts(css(".sheet h3")) == ["Part B", "Nets"] and tab.count(css(".skip")) == 0
  form = tab.texts(css(".sheet"))

  tab.type(field, empty_part_b.replace("  ask if consent = 1\n", ""))
  expect tab.count(css(".problem")) == 0 and tab.texts(css(".sheet")) == form

  tab.type(field, empty_part_b.replace("## Nets\n", ""))
  expect tab.count(css(".problem")) == 0 and lines_of(tab, "1") == ["1 Yes", "2 No End interview"]
}

test "a move that empties a section is made, and its condition then gets a warning" with test_tabs {
  set_time_limit(120s)
  tab = open_with(empty_part_b.replace("= 1\n", "= 1\nname: What is your name?\n"))
  expect tab.count(css(".problem")) == 0 and tab.texts(css("#stop-1 .skip")) == ["Go to 3"]

  tab.press_in(field, "ctrl+home")
  for _ in 0..6 { tab.press("down") }
  tab.press("alt+down")
  expect tab.value(field).contains("name: What is your name?\n  ask if consent = 1\n")
  expect tab.texts(css(".as-heading, .as-question b"))
    == ["consent:", "## Part B", "## Nets", "name:", "nets:"]
  expect tab.texts(css(".problem b")) == ["Line 6."]
}

// A question that nobody will be asked.

test "a question that nobody can reach gets a warning" {
  text = "a: A?\n1\n2\n5\n9\nb: B?\nc: C?\nask if a = 1 and a = 2\n1\nd: D?\n1"
  expect accepted(text).warnings().map(warning => warning.line) == [7]
  expect accepted(example.water_and_nets).warnings() == []
}

test "a condition that no number meets gets a warning" {
  ask_if = each("age > 95", "age < 12", "age < 18 and age >= 18", "age != 12-40, 41-95, 98")
  expect accepted(ages_and_prices.replace("age >= 18", ask_if)).warnings().map(it => it.message)
    == ["Nobody will be asked “married”, because its condition can never hold."]
}

test "with numbers, just the questions that no interview has get the warning" {
  plan = random_plan(each(0..200), 4, has_numbers: true)
  interviews = plan.every_interview()
  var expected = List<Text>()
  for at, part in plan.parts {
    if has_idle_rule(plan, at) { expected.push(for_no_question) }
    if not part.is_heading() and not interviews.any(it => it.has(part.name)) {
      expected.push("Nobody will be asked “{part.name}”, because its condition can never hold.")
    }
  }

  expect accepted(plan.text()).warnings().map(warning => warning.message) == expected
}

test "a question that nobody will be asked gets a warning, and is still on the form"
    with test_tabs {
  tab = open_and_type(nets.replace("= 1", "skipped"))
  expect tab.texts(css(".line.doubtful")) == ["ask if has skipped"]
  expect tab.texts(css(".skip")) == ["Go to 3", "Go to 3"] and tab.count(css(".stale")) == 0
}

test "a question that's only for those whose interview has ended is for nobody" with test_tabs {
  tab = open_with(consent_and_parent.replace("nets > 0", "parent = 2"))
  expect tab.texts(css(".problem"))
    == ["Line 28. Nobody will be asked “hung”, because its condition can never hold."]
  expect lines_of(tab, "5") == ["nets End interview"]
  expect tab.texts(css(".directions")) == [directions]
}

// A line that a blank one cuts off from its question.

test "whatever a blank line cuts off from its question is pointed out, and a condition is refused" {
  plan = random_plan(each(0..60), 6)
  for at, part in plan.parts {
    for gap in part.opening() + 1..part.lines.size {
      text = plan.with_line(at, gap, TypedLine { words: "" }).text()
      (cut_off, start) = (part.lines[gap..], plan.first_line_of(at) + gap + 1)
      if cut_off.find_where(line => line.role == :ask_if) is some(i) {
        :refused(problems) = read_questionnaire(text) else panic("it was accepted")
        expect problems.map(problem => problem.line) == [start + i]
      } else {
        warned = accepted(text).warnings().filter(it => it.message.contains("blank line"))
        stray = cut_off.find_where(line => line.role != :comment)
        expect warned.size <= 1 and warned.first()?.line == stray.map(i => start + i)
      }
    }
  }
}

// An arrow in a code's label.

test "a code gets one warning just if its label has an arrow, whatever ending or comment follows" {
  signs = ["", "-", "=", ">", "→", " é"]
  label = List.filled_by(4, _ => signs[each(0..6)]).join("")
  is_arrowed = label.replace("=>", "→").replace("->", "→").contains("→")
  for above in ["1 Yes", "[_] nets"] {
    for rest in ["", " -> end", " // -> go to 3", "→END // =>"] {
      expect accepted("a: A?\n{above}\n98 {label}{rest}").warnings()
        == if is_arrowed { [Problem { line: 2, message: skips_nothing }] } else { [] }
    }
  }
}

test "an arrow on any line but a code's gets no warning" {
  text = "# A -> B\n## C -> D\na: E -> F?\n> G -> H\n___ -> I\nb: B?\n[_] -> J"
  expect accepted(text).warnings() == []
}

fn open_with_second_code(line: Str) -> BrowserTab {
  open_with("consent: May I begin?\n  1 Yes // secret\n  {line}\n\nage: How old are you?")
}

test "a skip that's typed in a label gets a warning, and is printed as typed" with test_tabs {
  line =
    each("2 No -> go to 3", "2 No -> End interview", "2 No → end.", "2 No => end", "2 Tap -> tank")
  tab = open_with_second_code(line)
  expect tab.texts(css(".problem")) == ["Line 3. {skips_nothing}"]
  expect lines_of(tab, "1") == ["1 Yes", Text(line)] and tab.count(css(".skip")) == 0
}

test "an ending, an arrow in a comment and a skip in words get no warning" with test_tabs {
  tab = open_with_second_code(each("2 No -> end", "2 No // -> go to 3", "2 Go to the clinic"))
  expect tab.count(css(".problem")) == 0
}

// Several warnings at once.

test "warnings of every kind are listed in the order of their lines, and one line may have two"
    with test_tabs {
  tab = open_with("""
    nets: Any nets?
      1 Yes

      2 No -> go to 3
    ## Old
      ask if nets = 2
    ## Use
    hung: Is it hung?
      ask if nets skipped
    """)
  expect tab.texts(css(".problem")) == [
    "Line 4. This is printed as part of “nets”. If that’s right, remove the blank line.",
    "Line 4. {skips_nothing}",
    "Line 6. {for_no_question}",
    "Line 9. Nobody will be asked “hung”, because its condition can never hold.",
  ]
  expect lines_of(tab, "1") == ["1 Yes End interview", "2 No -> go to 3 End interview"]
  expect not tab.is_disabled("Print")
}

test "a form with warnings can be printed, and they stay off the paper" with test_tabs {
  set_time_limit(120s)
  tab = open_with(empty_part_b.replace("2 No", "2 No -> go to 3"))
  tab.resize(each(1200, 390), 800)
  expect tab.texts(css(".problem b")) == ["Line 3.", "Line 6.", "Line 12."]
  expect not tab.is_disabled("Print") and tab.screen().contains("“ask if”")

  tab.set_printing(true)
  expect tab.screen().contains("No -> go to 3") and not tab.screen().contains("ask if")
}
