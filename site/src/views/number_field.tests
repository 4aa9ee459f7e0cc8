import test_tabs { BrowserTab, css }
import ./fixtures { field, open_with }
import ../text/fixtures as texts { ages_and_prices }

with test_tabs

const age = "Question 2: write in"
const allowed_ages = "Question 2 takes a whole number from 12 to 95."

// How the check box is ticked, and the next question on the form and in the text.
fn whats_next(tab: BrowserTab) -> List<Text> {
  [".chosen .outcome", ".current .numeral", ".current.as-question b"].flat_map(
    it => tab.texts(css(it))
  )
}

test "a typed number decides the route, and is kept when a later answer is clicked" {
  set_time_limit(120s)
  tab = open_with(ages_and_prices)
  tab.click("Question 1: 2 Female")
  tab.type(age, "49")
  tab.click("Question 3: 1 Yes")
  expect whats_next(tab) == ["Yes", "4", "pregnant:"]
  expect tab.texts(css(".line.chosen")) == ["2 Female", "[__] years", "1 Yes"]

  tab.type(age, "50")
  expect whats_next(tab) == ["No Go to 5", "5", "nets:"]

  tab.click("Question 7: 1 Yes")
  expect [2, 5, 6].map(at => tab.value("Question {at}: write in")) == ["50", "1", "5001"]
}

test "clicking the boxes or a run takes its lowest number, which the next keys replace" {
  set_time_limit(120s)
  tab = open_with(ages_and_prices)
  for (target, lowest, run) in [
    (age, "12", "If 12 to 14"),
    ("Question 2: If 15 to 17", "15", "If 15 to 17"),
  ] {
    tab.click(target)
    expect tab.value(age) == lowest and tab.texts(css(".chosen .run")) == [Text(run)]
    for key in ["3", "0"] { tab.press(key) }
    expect tab.value(age) == "30" and tab.texts(css(".chosen .run")) == ["If 18 to 95"]
  }

  tab.click("Question 2: 98 Don't know")
  expect tab.value(age) == "" and tab.texts(css("#stop-2 .chosen")) == ["98 Don't know Go to 5"]
}

test "what isn't in the range isn't taken, even in part, and the page says what's allowed" {
  set_time_limit(120s)
  tab = open_with(ages_and_prices)
  tab.type(age, "50")
  tab.press("tab")
  for typed in ["96", "98", "11", "130", "17.5"] {
    tab.press_in(age, "ctrl+a")
    for key in typed.chars { tab.press("{key}") }
    expect tab.texts(css(".rule")) == [Text(allowed_ages)]
    expect tab.texts(css("#stop-2 .chosen .run, #stop-2 .chosen .code")) == ["If 18 to 95"]
    tab.press("tab")
    expect tab.value(age) == "50" and tab.count(css(".rule")) == 0
    expect tab.texts(css(".toast"))[0].starts_with("That wasn’t taken. {allowed_ages}")
  }
}

test "a circled code doesn't become a number when the range grows" {
  set_time_limit(120s)
  tab = open_with(ages_and_prices)
  tab.click("Question 2: 98 Don't know")
  tab.type(field, "sex: Sex?\n1\nage: Age?\n[__]")
  expect tab.value(age) == "" and tab.texts(css(".current .numeral")) == ["2"]
}

test "undoing a typed number leaves the questionnaire alone" {
  set_time_limit(120s)
  tab = open_with(ages_and_prices)
  tab.type(age, "50")
  tab.press("ctrl+z")
  expect tab.value(field) == ages_and_prices
}

test "Enter takes the lowest number in empty boxes, and otherwise keeps what's typed" {
  tab = open_with(ages_and_prices)
  tab.press_in(age, "enter")
  expect tab.value(age) == "12" and tab.texts(css(".current .numeral")) == ["5"]
  tab.type(age, "095")
  tab.press("enter")
  expect tab.value(age) == "95" and tab.texts(css(".current .numeral")) == ["3"]
}
