import test_tabs { BrowserTab, css, open_tab, wait }
import ../text/fixtures as texts { consent_and_parent }
import ../views/fixtures { field, open_with }

with test_tabs

fn answer(tab: BrowserTab, answers: [Str]) {
  for answer in answers { tab.click("Question {answer}") }
}

const with_a_tap = ["1: 1 Yes", "2: 1 Tap in the home or yard", "4: write in"]

// How a route shows.

test "clicked answers trace a route through the form" {
  tab = open_tab("/")
  answer(tab, with_a_tap)
  expect tab.texts(css(".progress")) == ["Now ask question 6 (3 answered, 2 skipped)"]
  expect tab.texts(css(".visited .numeral")) == ["1", "2", "4", "4a"]
  expect tab.texts(css(".station.visited")) == ["1", "2", "4", "4a"]
  expect tab.texts(css(".skipped .numeral")) == ["3", "5"]
  expect tab.texts(css(".current .numeral")) == ["6"]
  expect tab.texts(css(".chosen .outcome")) == ["No Go to 6"]
}

test "clicked answers trace a route through the text" {
  tab = open_tab("/")
  answer(tab, with_a_tap)
  expect tab.texts(css(".visited.as-question b")) == ["consent:", "source:", "jerrycans:"]
  expect tab.texts(css(".skipped.as-condition")) == ["ask if source != 1", "ask if source = 3, 4"]
  expect tab.texts(css(".current.as-question b")) == ["treat:"]
  expect tab.texts(css(".line.chosen"))
    == ["1 Yes", "1 Tap in the home or yard", "[__] jerrycans of 20 litres"]
}

test "a shared arrow is only lit from the answer that was given" {
  tab = open_tab("/")
  answer(tab, ["7: 3 Filter it"])
  expect tab.count(css("#stop-7 .leaving.followed")) == 1
  expect tab.count(css("#stop-7 .passing.followed")) == 1
  expect tab.count(css("#stop-8 .landing.followed")) == 0
  expect tab.count(css("#stop-9 .landing.followed")) == 1
}

test "a check box that an answer goes round is skipped, and isn't ticked" {
  tab = open_tab("/")
  answer(tab, ["18: 2 No"])
  expect tab.count(css("#stop-18a.skipped")) == 1 and tab.count(css("#stop-18a .chosen")) == 0
  expect tab.texts(css(".current .numeral")) == ["19"]
}

// The bar above the form.

test "an interview can end at once, and be cleared" {
  tab = open_tab("/")
  answer(tab, ["1: 2 No", "1: 2 No"])
  expect tab.texts(css(".progress")) == ["Finished (1 answered, 18 skipped)"]
  tab.click("Clear")
  expect tab.count(css(".visited, .skipped, .current, .chosen")) == 0 and tab.is_disabled("Clear")
}

test "a random interview runs to the end" {
  tab = open_tab("/")
  tab.click("Random")
  expect tab.texts(css(".station.current")) == ["End"]
}

// Whether all of something is in the part of its pane that shows.
fn is_within(tab: BrowserTab, target: Str, pane: Str) -> Bool {
  (box, window) = (tab.bounding_box(target), tab.bounding_box(css(pane)))
  window.y <= box.y and box.y + box.height <= window.y + window.height
}

test "a number in the bar brings its question into sight in the form and the text, and traces nothing" {
  set_time_limit(120s)
  tab = open_tab("/")
  tab.set_reduced_motion(true)
  tab.resize(1366, 800)
  (on_form, in_text) = (css("#stop-13"), css(".as-question b", text: "price:"))
  expect not is_within(tab, on_form, ".desk") and not is_within(tab, in_text, ".scroller")

  tab.click(css(".station", text: "13"))
  wait(1s)
  expect is_within(tab, on_form, ".desk") and is_within(tab, in_text, ".scroller")
  expect tab.has_text(on_form, "How much did you pay for it?")
  expect tab.texts(css(".progress")) == ["Click any answer to trace an interview."]
}

// Clicking an answer that the route doesn't reach.

test "clicking a skipped question changes the answer that was in the way, and says so" {
  tab = open_tab("/")
  answer(tab, with_a_tap)
  expect tab.count(css(".toast")) == 0
  answer(tab, ["5: 2 No"])
  expect tab.texts(css(".chosen .code")) == ["1", "3", "2"]
  expect tab.texts(css(".chosen .outcome")) == ["Yes"]
  expect tab.is_visible("Earlier answers were chosen for you, to reach question 5.")
}

test "an ending finishes the trace, and gives way to a later click" {
  set_time_limit(120s)
  tab = open_with(consent_and_parent)
  answer(tab, ["1: 2 No"])
  expect tab.texts(css(".progress")) == ["Finished (1 answered, 5 skipped)"]
  expect tab.texts(css(".skipped .numeral")) == ["2", "3", "3a", "4", "5", "6"]
  expect tab.texts(css(".skipped.as-question b"))
    == ["age:", "source:", "parent:", "nets:", "hung:"]
  expect tab.texts(css(".line.chosen")) == ["2 No -> end"]

  answer(tab, ["1: 1 Yes"])
  tab.type("Question 2: write in", "15")
  answer(tab, ["3: 1 Tap", "4: 2 No"])
  expect tab.texts(css(".skipped .numeral")) == ["5", "6"]
  expect tab.texts(css(".skipped.as-question b")) == ["nets:", "hung:"]

  answer(tab, ["6: 1 Yes"])
  expect tab.value("Question 2: write in") == "15"
  expect tab.texts(css("#stop-4 .chosen")) == ["1 Yes"]
  expect tab.texts(css(".progress")) == ["Finished (6 answered, 0 skipped)"]
  expect tab.value(field) == consent_and_parent
}

const trip_for_water = """
  source: Where from?
    1 Tap
    2 Borehole
    3 River

  trip: How long?
    ask if source != 1
    [___] minutes

  boil: Do you boil it?
    ask if source != 2
    1 Yes
    2 No
  """

test "a later click changes a code so that a traced number's question is still asked" {
  tab = open_with(trip_for_water)
  answer(tab, ["1: 2 Borehole"])
  tab.type("Question 2: write in", "25")
  answer(tab, ["3: 1 Yes"])
  expect tab.texts(css(".chosen .answer")) == ["3 River", "minutes", "1 Yes"]
  expect tab.value("Question 2: write in") == "25"
}

test "a number whose question the author has since skipped doesn't change their code" {
  tab = open_with(trip_for_water)
  tab.type("Question 2: write in", "25")
  answer(tab, ["1: 1 Tap", "3: 1 Yes"])
  expect tab.texts(css(".chosen .answer")) == ["1 Tap Go to 3", "1 Yes"]
}

const household = """
  head: Who heads the household?
    1 A man
    2 A woman
    3 A child

  age: How old are you?
    [__] years

  kids: How many children live here?
    [__] children

  visit: May we visit?
    ask if (head = 1 and age >= 60) or (head = 2 and kids >= 3) or head = 3
    1 Yes
    2 No
  """

test "a later click keeps two traced numbers if it can, and otherwise the earlier" {
  (text, head, kids) =
    each((household, "3", "1"), (household.replace(" or head = 3", ""), "2", "3"))
  tab = open_with(text)
  answer(tab, ["1: 1 A man"])
  tab.type("Question 2: write in", "25")
  tab.type("Question 3: write in", "1")
  answer(tab, ["4: 1 Yes"])
  expect tab.texts(css(".chosen .code")) == [head, "1"]
  expect [2, 3].map(at => tab.value("Question {at}: write in")) == ["25", kids]
}

// When the text changes.

test "an answer that's no longer offered is asked for again" {
  tab = open_tab("/")
  answer(tab, ["1: 2 No"])
  tab.type(field, "consent: May I?\n1 Yes\nb: B?\nask if consent skipped")
  expect tab.texts(css(".progress")) == ["Now ask question 1 (0 answered, 0 skipped)"]
  answer(tab, ["2: write in"])
  expect tab.is_visible("No interview reaches question 2.")
}

test "a new questionnaire starts with no sample answers" {
  tab = open_tab("/")
  tab.click("Random")
  tab.click("New")
  tab.click("The water and nets example")
  expect tab.texts(css(".progress")) == ["Click any answer to trace an interview."]
}
