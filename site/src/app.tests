import test_tabs { css, open_tab }

with test_tabs

test "an empty text says how to begin" {
  tab = open_tab("/")
  tab.type("Questionnaire text", "")
  expect tab.has_text(css(".sheet"), "There are no questions yet.")
  tab.click("Random")
  tab.click("Reorder")
  expect tab.is_visible("There are no questions to move yet.")
}

test "clicking and typing at random never breaks the page" {
  set_time_limit(5m)
  tab = open_tab("/")
  tab.run_random_steps(150)
}
