import test_tabs { BrowserTab, css, open_tab }
import ./fixtures { field, lines_of, open_with }
import ../paper/interviewer { Option, Printed, expect_interview }
import ../paper/wording { Clause }
import ../text/author { random_plan }
import ../text/fixtures as texts { ages_and_prices, consent_and_parent }
import ../text/plans { Choice }

with test_tabs

// The example.

test "the example is numbered, with a check box wherever a jump depends on an earlier answer" {
  tab = open_tab("/")
  expect tab.texts(css(".numeral")).join(" ")
    == "1 2 3 4 4a 5 6 7 8 9 10 11 12 13 14 14a 15 16 16a 17 18 18a 19"
  expect tab.texts(css(".clause")) == [
    "Code 3 (Open well or spring) or 4 (River, lake or swamp) is circled at question 2.",
    "Code 1 (Yes) is circled at question 9.",
    "Code 1 (Yes) is circled at question 9.",
    "At least one of these:",
    "The number written at question 10 is 0.",
    "The number written at question 11 is 36 to 60.",
    "Code 95 (More than five years) is circled at question 11.",
    "All of these:",
    "Code 3 (Open well or spring) or 4 (River, lake or swamp) is circled at question 2.",
    "Code 2 (No) or 8 (Don’t know) is circled at question 6.",
  ]
}

test "the example's skips are those that were worked out by hand" {
  tab = open_tab("/")
  skips = tab.texts(css(".numeral"))
    .flat_map(at => tab.texts(css("#stop-{at} .skip")).map(skip => "{at}: {skip}"))
  expect skips == [
    "1: End interview", "2: Go to 4", "4a: Go to 6", "6: Go to 8", "6: Go to 9",
    "7: Go to 9", "7: Go to 9", "7: Go to 9", "7: Go to 9", "10: Go to 16a", "12: Go to 14",
    "12: Go to 14",
    "14: Go to 16", "14a: End interview", "15: Go to 17", "15: Go to 17", "15: Go to 17",
    "16a: End interview", "17: Go to 18a", "18: Go to 19", "18a: End interview",
  ]
}

test "an arrowhead points at each place that a skip names" {
  tab = open_tab("/")
  pointed_at = tab.texts(css(".numeral")).filter(at => tab.count(css("#stop-{at} .landing")) == 1)
  expect pointed_at.join(" ") == "4 6 8 9 14 16 16a 17 18a 19"
  expect tab.count(css(".leaving")) == 17
}

test "there's a box for each digit" {
  tab = open_tab("/")
  expect ["3", "4", "13"].map(at => tab.count(css("#stop-{at} .digits span"))) == [3, 2, 6]
}

test "a check box's lists are indented, and arrows that overlap are drawn apart" {
  set_time_limit(120s)
  tab = open_tab("/")
  lefts = [
    "At least one of these:",
    "All of these:",
    "Code 2 (No) or 8 (Don’t know) is circled at question 6.",
  ].map(text => tab.bounding_box(css(".clause span", text: text)).x)
  expect lefts[0] + 10.0 < lefts[1] and lefts[1] + 10.0 < lefts[2]

  widths = ["16", "16a", "17"].map(at => tab.bounding_box(css("#stop-{at} .landing")).width)
  expect widths[0] + 8.0 < widths[1] and widths[1] + 8.0 < widths[2]
}

// Generated forms, read back from the page.

// Reads a question or a check box back from the page.
fn read_block(tab: BrowserTab, number: Str) -> Printed {
  var item = Printed { number, wording: tab.texts(css("#stop-{number} .lead > span"))[0] }
  for i in 1..=tab.count(css("#stop-{number} .strip")) {
    strip = "#stop-{number} .strip:nth-child({i})"
    if tab.texts(css("{strip} .clause")) is [text] {
      style = tab.attribute(css("{strip} .clause span"), "style") else ""
      depth = style.bytes.filter(it => it.is_digit()).to_int() else panic("it has no indent")
      item.clauses.push(Clause { depth, text })
    } else if tab.count(css("{strip} .answer, {strip} .outcome")) == 1 {
      words = tab.texts(css("{strip} .fill, {strip} .run, {strip} .tick + span")).join("")
      item.options.push(Option {
        choice: Choice { digits: tab.texts(css("{strip} .code")).join(""), words },
        instruction: tab.texts(css("{strip} .skip")).first(),
      })
    }
  }

  item
}

test "the words on the page itself ask the right questions" {
  set_time_limit(5m)
  size = each(20, 30, 40)
  plan = random_plan(size, size, has_numbers: size == 30)
  tab = open_with(plan.text())
  paper = tab.texts(css(".numeral")).map(number => read_block(tab, number))
  for respondent in 0..100 {
    _ = expect_interview(paper, plan, plan.random_interview(respondent))
  }
}

// The cover.

pub const directions = "Circle one code, or write in the answer. If there is an instruction beside it, follow that. Otherwise carry on down the page."

const about_runs = "Where a number has “If” lines under it, follow the one that fits."

test "the cover has its title, and then its blanks and notes, above the directions" {
  tab = open_with("# Nets\nVillage ___ House [___]\n> Greet the household.\nnets: Any nets?")
  expect tab.texts(css(".cover > *"))
    == ["Nets", "Village House", "Greet the household.", directions]
  expect tab.texts(css(".cover span:has(+ .blank)")) == ["Village"]
  expect tab.texts(css(".cover span:has(+ .digits)")) == ["House"]
  expect tab.count(css(".cover .blank")) == 1 and tab.count(css(".cover .digits span")) == 3
}

test "the directions mention “If” lines just while the form has some" {
  text = "nets: How many?\n[_]\n98 If unsure\nhung: Hung?\nask if nets > 0"
  tab = open_with(text)
  expect tab.texts(css(".directions")) == ["{directions} {about_runs}"]
  tab.type(field, text.replace("> 0", ">= 0"))
  expect tab.texts(css(".directions")) == [directions]
}

// Numbers.

const runs_of_age: List<Text> = [
  "years 12 to 95",
  "If 12 to 14 Go to 5",
  "If 15 to 17 Go to 3a",
  "If 18 to 95",
]

test "an “allow” line is printed beside the boxes, and the codes follow" {
  tab = open_with(
    "age: How old?\n[__] years\nallow 12-95\n98 Don't know\nnets: How many?\n[__] nets"
  )
  expect tab.texts(css(".answer")) == ["years 12 to 95", "98 Don't know", "nets"]
}

test "each run of numbers has a line with its skip and arrow, and nothing to circle" {
  tab = open_with(ages_and_prices)
  expect tab.texts(css(".numeral")).join(" ") == "1 2 3 3a 4 5 6 7"
  expect lines_of(tab, "2") == runs_of_age + ["98 Don't know Go to 5"]
  expect tab.texts(css("#stop-2 .code")) == ["98"] and tab.count(css("#stop-2 .leaving")) == 3
  expect lines_of(tab, "3a") == [
    "All of these:",
    "Code 2 (Female) is circled at question 1.",
    "The number written at question 2 is 15 to 49.",
    "Yes",
    "No Go to 5",
  ]
  expect lines_of(tab, "5") == ["nets", "If 0 End interview", "If 1 or more"]
  expect lines_of(tab, "6") == ["shillings", "If 0 to 5000 End interview", "If 5001 or more"]
}

test "runs are as long as they can be, in nine boxes too" {
  text = ages_and_prices.replace("[______]", "[_________]")
  tab = open_with(text.replace("> 5000", "= 5000, 20000-25000, 25001-30000"))
  expect lines_of(tab, "6")[1..] == [
    "If 0 to 4999 End interview",
    "If 5000",
    "If 5001 to 19999 End interview",
    "If 20000 to 30000",
    "If 30001 or more End interview",
  ]
}

test "where all numbers lead to one place, their skip stands beside the boxes" {
  tab = open_with("age: Age?\n[_] years\n98 Unsure\nguess: Roughly?\nask if age = 98\nname: Name?")
  expect lines_of(tab, "1") == ["years Go to 3", "98 Unsure"]
}

test "a code is another answer for != and for “not”" {
  tab = open_with(ages_and_prices.replace("age >= 18", each("age != 12-17", "not age < 18")))
  expect lines_of(tab, "2") == runs_of_age + ["98 Don't know"]
}

test "a check box doesn't ask about a number that the way there has settled" {
  tab = open_with(ages_and_prices.replace("age >= 18", "age > 49"))
  expect lines_of(tab, "2")[1..]
    == ["If 12 to 14 Go to 5", "If 15 to 49 Go to 3a", "If 50 to 95", "98 Don't know Go to 5"]
  expect lines_of(tab, "3") == ["1 Yes Go to 5", "2 No Go to 5"]
  expect tab.texts(css(".clause")) == ["Code 2 (Female) is circled at question 1."]
}

// Endings.

// Each question's and check box's number, with its lines.
fn whole_form(tab: BrowserTab) -> List<Text> {
  tab.texts(css(".numeral")).map(number => "{number}: {lines_of(tab, number).join(" | ")}")
}

const form_with_endings: List<Text> = [
  "1: 1 Yes | 2 No End interview",
  "2: years 12 to 95 | 98 Don't know",
  "3: 1 Tap | 2 Borehole | 3 River",
  "3a: The number written at question 2 is 12 to 17. | Yes | No Go to 5",
  "4: 1 Yes | 2 No End interview",
  "5: nets | If 0 End interview | If 1 or more",
  "6: 1 Yes | 2 No",
]

test "an ending says “End interview”, unless it's on the last question" {
  tab = open_with("{consent_and_parent}{each("", " -> end")}")
  expect whole_form(tab) == form_with_endings
  expect tab.texts(css(".problem")) == []
  expect tab.texts(css(".directions")) == ["{directions} {about_runs}"]
}

test "a code under a number's boxes may end the interview, and so may one with a blank" {
  text = consent_and_parent.replace("know", "know → END // not eligible")
  tab = open_with(text.replace("River", "River ___->end"))
  var expected = form_with_endings
  for at in [1, 2] { expected[at].add(" End interview") }
  expect whole_form(tab) == expected
  expect tab.count(css("#stop-3 .blank")) == 1 and tab.texts(css(".problem")) == []
}

test "a check box names an ending without its “-> end”" {
  tab = open_with("a: A?\n1 Yes\n2 No -> end\n3\n4\n5\n6\n7\nb: B?\nc: C?\nask if a != 1, 2")
  expect tab.texts(css(".clause"))
    == ["A code other than 1 (Yes) or 2 (No) is circled at question 1."]
}

test "other arrows are printed as they're typed, and “-> end” in a comment ends nothing" {
  text = consent_and_parent.replace("Tap", "Tap -> tank").replace("hole", "hole -> end of road")
  tab = open_with(text.replace("River", "River // -> end"))
  expect lines_of(tab, "3") == ["1 Tap -> tank", "2 Borehole -> end of road", "3 River"]
}

// Comments and spaces.

test "a comment at the end of a line isn't printed, and changes no skip" {
  tab = open_with("""
    # Survey // draft
    nets: Any nets? // reword
    1 Yes // check
    2 No
    who: Did ___ sleep under one?
    ask if nets = 1 // or nets = 2
    > Write yes//no.
    """)
  expect tab.texts(css(".problem")) == []
  expect tab.texts(css(".sheet h2")) == ["Survey"]
  expect tab.texts(css(".lead")) == ["1 Any nets?", "2 Did ___ sleep under one?"]
  expect tab.texts(css("#stop-1 .answer")) == ["1 Yes", "2 No End interview"]
  expect tab.texts(css(".sheet .note")) == ["Write yes//no."]
}

test "a narrow or a wide space sets off an ending or a comment as any other does" {
  code = each("2 No\u{202f}→\u{202f}end", "2 No -> end\u{3000}")
  tab = open_with(
    "consent: May I begin?\n  1 Yes\u{202f}// secret\n  {code}\n\nage: How old are you?"
  )
  expect lines_of(tab, "1") == ["1 Yes", "2 No End interview"]
  expect tab.texts(css(".problem")) == [] and tab.texts(css(".as-comment")) == ["// secret"]
}
