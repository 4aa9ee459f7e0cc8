import random
import test_tabs { BrowserTab, css, open_tab, wait }
import ../text/example
import ../views/fixtures { field, nets, open_and_type, open_with }

with test_tabs

// Nudging with Alt+↑ and Alt+↓.

test "a skip becomes a check box when a question is moved in between" {
  tab = open_and_type(nets)
  tab.press("alt+up")
  expect tab.texts(css(".numeral")) == ["1", "2", "2a", "3"]
  expect tab.texts(css(".clause")) == ["Code 1 (Yes) is circled at question 1."]
  expect tab.texts(css(".skip")) == ["End interview"]
  expect tab.is_visible("“name” is now question 2.")

  // The caret has gone with the question, which stops at the top.
  for _ in 0..2 { tab.press("alt+up") }
  expect tab.texts(css(".lead")) == ["1 Your name?", "2 Any nets?", "3 How old?"]
}

test "nothing moves while the text is refused" {
  tab = open_and_type("a: A?\nb: B?\nask if")
  tab.press("alt+up")
  expect tab.value(field) == "a: A?\nb: B?\nask if"
  tab.click("Reorder")
  expect tab.is_visible("Fix the problems under Write, and then you can move the questions.")
}

test "with the caret in the comment above a question, it's that question that moves" {
  set_time_limit(120s)
  tab = open_and_type("a: A?\nb: B?\n\n// About c\nc: C?")
  for _ in 0..8 { tab.press("left") }
  tab.press("alt+up")
  expect tab.value(field) == "a: A?\n// About c\nc: C?\n\nb: B?"
}

test "from any line of a question or of its comments, it's that question that moves" {
  set_time_limit(120s)
  var rng = random.new(each(0..4)), lines: List<Text> = ["first: Well?"], owners = List<Size>()
  for at in 1..=3 {
    own = List.filled(rng.below(3), Text("// Above"))
      + [Text("q{at}: Eŋŋoma?")]
      + rng.sample(["1 Yes", "> Probe.", "// Below\n"].map(it => Text(it)), rng.below(3))
    for line in own.join("\n").split('\n') {
      lines.push(line)
      owners.push(at)
    }
  }

  tab = open_with(lines.join("\n"))
  for i, at in owners {
    tab.press_in(field, "ctrl+home")
    for _ in 0..=i { tab.press("down") }
    tab.press("alt+up")
    expect tab.texts(css(".as-question b"))[at - 1] == "q{at}:"
    tab.click("Undo")
  }
}

test "a question isn't nudged above the answer that would have ended its interview" {
  text = "consent: May I?\n1 Yes\n2 No -> end\nage: How old?"
  tab = open_and_type(text)
  tab.press("alt+up")
  expect tab.has_text(css(".notice.refusal"), "“consent” can end the interview, and “age” could")
  expect tab.value(field) == text
}

// Whether all of a question's lines are in the part of the text that shows, above any message.
fn is_in_sight(tab: BrowserTab, name: Str, lines: Size) -> Bool {
  first = tab.value(field).cut_text("{name}:").0.count("\n")
  [top, bottom, window, message] = [
    "#line-{first}",
    "#line-{first + lines - 1}",
    ".scroller",
    ".notice",
  ].map(it => tab.bounding_box(css(it))) else panic("there are four")

  tab.count(css(".toast")) == 0 and window.y <= top.y and bottom.y + bottom.height <= message.y
}

test "a question stays in sight as it's nudged down, and so does the refusal that stops it" {
  set_time_limit(120s)
  tab = open_tab("/")
  tab.resize(1366, 800)
  tab.press_in(field, "ctrl+home")
  for _ in 0..tab.value(field).cut_text("jerrycans:").0.count("\n") { tab.press("down") }
  for _ in 0..16 {
    tab.press("alt+down")
    wait(333ms)
    expect is_in_sight(tab, "jerrycans", 2)
  }

  expect tab.has_text(css(".notice"), "That can’t be moved there. Its new section is only asked")
  refusal = tab.bounding_box(css(".notice"))
  expect refusal.y + refusal.height <= 800.0
  wait(9s)
  expect tab.count(css(".notice")) == 1
  wait(1s)
  expect tab.count(css(".notice")) == 0
}

test "all of a long question is brought into sight" {
  set_time_limit(120s)
  codes = List.filled_by(15, code => "\n{code}").join("")
  tab = open_with("long: Which?{codes}\nb: B?{codes}\nc: C?{codes}")
  tab.resize(each(1366, 390), 800)
  tab.press_in(field, "ctrl+home")
  for key in ["alt+down", "alt+down", "alt+up", "alt+up"] {
    tab.press(key)
    expect is_in_sight(tab, "long", 16)
  }
}

// Dragging.

test "a dragged question is renumbered, and keeps its sample answer" {
  set_time_limit(120s)
  tab = open_and_type(nets)
  tab.click("Question 1: 2 No")
  tab.click("Question 3: write in")
  tab.click("Reorder")
  tab.drag(css(".name", text: "name"), css(".name", text: "has"))
  expect tab.texts(css(".item"))
    == ["1 name Your name?", "2 has Any nets?", "3 age How old? if has = 1"]
  expect tab.texts(css("#stop-2 .chosen")) == ["2 No End interview"]
}

test "a question can't be dragged above one that it relies on" {
  set_time_limit(120s)
  tab = open_and_type(nets)
  tab.click("Reorder")
  tab.drag(css(".name", text: "age"), css(".name", text: "has"))
  expect tab.has_text(css(".toast"), "“age” relies on “has”, so it has to come after it.")
  expect tab.texts(css(".name")) == ["has", "age", "name"]
}

test "with another kind of space throughout, the example has its own form, before a drag and after" {
  set_time_limit(5m)
  space = each("\u{202f}", "\u{a0}", "\u{2009}", "\u{3000}")
  text = example.water_and_nets.replace("\n\n", "\n \n").replace(" ", space)
  (tab, plain) = (open_with(text), open_tab("/", browser: "other"))
  expect tab.count(css(".line")) == plain.count(css(".line")) and tab.count(css(".problem")) == 0
  expect tab.texts(css(".sheet")) == plain.texts(css(".sheet"))

  for either in [tab, plain] {
    either.click("Reorder")
    either.drag(css(".name", text: "animals"), css(".name", text: "trip"))
    expect either.texts(css(".name"))[1..4] == ["source", "animals", "trip"]
  }

  expect tab.texts(css(".sheet")) == plain.texts(css(".sheet"))
  tab.click("Write")
  expect tab.value(field).lines().sorted() == text.lines().sorted()
}

// Sections.

const visit = """
  consent: May I begin?
    1 Yes
    2 No

  ## Nets
    ask if consent = 1

  nets: Any nets?
    1 Yes
    2 No

  count: How many?
    ask if nets = 1
    [__] nets

  children: Any children under five?
    1 Yes
    2 No

  ## Children
    ask if children = 1

  fever: Any fever?
    1 Yes
    2 No

  ## Close

  result: Result of the visit.
  """

// A question that's dragged down lands below the other, and one that's dragged up lands above it.
fn drag_question(tab: BrowserTab, name: Str, other: Str) {
  tab.click("Reorder")
  tab.drag(css(".name", text: name), css(".name", text: other))
  tab.click("Write")
}

test "a question that's moved out of its section keeps the condition, once, and Undo takes it back" {
  set_time_limit(120s)
  tab = open_with(visit)
  tab.press_in(field, "ctrl+end")
  for _ in 0..5 { tab.press("up") }
  tab.press("alt+down")
  moved = visit.cut_text("fever:").0
    + "## Close\n\nfever: Any fever?\n  ask if children = 1\n  1 Yes\n  2 No\n\n"
    + "result: Result of the visit."
  expect tab.value(field) == moved
  expect tab.has_text(css(".notice"), "“children = 1” was added to its “ask if”")
  expect tab.texts(css("#stop-1 .answer, #stop-4 .answer"))
    == ["1 Yes", "2 No Go to 6", "1 Yes", "2 No Go to 6"]

  tab.press("alt+up")
  expect tab.value(field).ends_with("2 No\n\n## Close\n\nresult: Result of the visit.")
  tab.press("alt+down")
  expect tab.value(field) == moved

  for _ in 0..2 { tab.click("Undo") }
  expect tab.value(field) == moved
  tab.click("Undo")
  expect tab.value(field) == visit
}

test "a dragged question's own condition is joined to its section's, and keeps its comment" {
  set_time_limit(120s)
  tab = open_with(visit.replace("nets = 1", "nets = 1 or nets skipped // check"))
  drag_question(tab, "count", "result")
  expect tab.value(field).cut_text("count: How many?\n").1
    == "  ask if consent = 1 and (nets = 1 or nets skipped) // check\n  [__] nets"
}

test "a question only goes into a section that's for everyone who is asked it" {
  set_time_limit(120s)
  tab = open_with(visit)
  drag_question(tab, "count", "fever")
  expect tab.has_text(css(".toast"), "only asked if children = 1")
  expect tab.has_text(css(".toast"), "cut and paste") and tab.value(field) == visit

  drag_question(tab, "count", "result")
  expect tab.value(field).ends_with("visit.\n\ncount: How many?\n  ask if nets = 1\n  [__] nets")

  tab.press_in(field, "ctrl+end")
  for key in ["up", "end"] { tab.press(key) }
  for letter in " and children = 1".chars {
    tab.press(if letter == ' ' { "space" } else { "{letter}" })
  }

  tab.click("Reorder")
  tab.drag(css(".name", text: "count"), css(".section .wording", text: "Close"))
  tab.click("Write")
  expect tab.value(field).cut_text("fever: Any fever?\n  1 Yes\n  2 No\n\n").1
    == "count: How many?\n  ask if nets = 1 and children = 1\n  [__] nets\n\n"
      + "## Close\n\nresult: Result of the visit."
}

test "a question can't be dragged above one that its section relies on" {
  set_time_limit(120s)
  tab = open_with(visit)
  drag_question(tab, "nets", "consent")
  expect tab.has_text(css(".toast"), "“nets” relies on “consent”") and tab.value(field) == visit
}

const two_called_use = """
  nets: Any nets?
    1 Yes
    2 No
  ## Use
    ask if nets = 1
  hung: Is it hung?
  ## Use
  fever: Any fever?
  """

test "a section isn't nudged, but can be dragged past one with the same title, and back by Undo" {
  set_time_limit(120s)
  tab = open_with(two_called_use)
  expect tab.texts(css("#stop-1 .answer")) == ["1 Yes", "2 No Go to 3"]
  tab.press_in(field, "ctrl+home")
  for _ in 0..3 { tab.press("down") }
  tab.press("alt+down")
  expect tab.value(field) == two_called_use and tab.count(css(".notice, .toast")) == 0

  tab.click("Reorder")
  tab.drag(css(".section:has(.condition) .wording"), css(".name", text: "fever"))
  expect tab.has_text(css(".toast"), "“Use” has moved, with its questions.")
  expect tab.texts(css("#stop-2 .lead")) == ["2 Any fever?"]
    and tab.count(css("#stop-1 .skip")) == 0
  expect tab.texts(css("#stop-2a .outcome")) == ["Yes", "No End interview"]

  tab.click("Write")
  moved = "nets: Any nets?\n  1 Yes\n  2 No\n## Use\nfever: Any fever?\n## Use\n  ask if nets = 1\nhung: Is it hung?"
  expect tab.value(field) == moved
  tab.press_in(field, "ctrl+z")
  expect tab.value(field) == two_called_use
  tab.press("ctrl+y")
  expect tab.value(field) == moved
}
