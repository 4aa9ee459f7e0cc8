import test_tabs { css, open_tab }
import ./text/author { gave, plain_plan, random_plan, with_endings }
import ./views/fixtures { open_and_type, open_with }

with test_tabs

const readme: Str = embed "../../README.md"

// The indented lines that README.md has between two phrases.
fn shown_between(start: Str, end: Str) -> Text {
  block = readme.cut_text(start).1 else panic("README.md doesn't say “{start}”")
  block.cut_text(end).0.replace("\n    ", "\n").trim()
}

test "README.md's example gives the form that it shows" {
  tab = open_with(shown_between("If you type this:", "you get this form:"))
  var form = shown_between("you get this form:", "A household with no net")
  for drawing in ["_", "·", "□", "─", "┐", "│", "┘", "◄"] { form = form.replace(drawing, "") }
  expect tab.texts(css(".sheet")) == [form.words().list().join(" ")]
  expect tab.count(css("#stop-3 .landing")) == 1 and tab.count(css(".problem")) == 0
}

test "an empty text says how to begin" {
  tab = open_and_type("")
  expect tab.has_text(css(".sheet"), "There are no questions yet.")
  tab.click("Random")
  tab.click("Reorder")
  expect tab.is_visible("There are no questions to move yet.")
}

test "clicking and typing at random never breaks the page" {
  set_time_limit(5m)
  tab = open_tab("/")
  tab.run_random_steps(150)
}

// The proofs don't cover running out of stack, and a browser has less of it than other tests do.
test "Chromium makes, traces and prints a form of hundreds of questions" {
  set_time_limit(5m)
  plan = each(
    random_plan(0, 300),
    plain_plan(List.filled_by(400, at => if at < 200 { none } else { some(gave(at - 200, 1)) }), 2),
    plain_plan([none] + List.filled_by(100, at => some(gave(at, 1))), 2),
    with_endings(plain_plan(List.filled(300, none), 6), 0),
  )
  tab = open_with(plan.text())
  tab.click(css(".route-bar > button", text: "Random"))
  expect tab.texts(css(".station.current")) == ["End"]
  tab.set_printing(true)
  expect tab.texts(css(".lead:not(.boxed) > span")) == plan.questions().map(it => it.wording)
}
