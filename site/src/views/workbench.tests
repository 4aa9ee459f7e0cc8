import test_tabs { css, open_tab }

with test_tabs

test "on a phone the form is a tab, and nothing is too wide" {
  set_time_limit(120s)
  tab = open_tab("/")
  tab.resize(390, 800)
  expect not tab.is_visible(css(".sheet"))
  tab.click("Form")
  expect tab.is_visible(css(".sheet")) and not tab.is_visible("Questionnaire text")
  expect not tab.overflows_horizontally(css("html"))
    and not tab.overflows_horizontally(css(".desk"))

  tab.resize(1200, 800)
  expect tab.is_visible(css(".sheet")) and tab.is_visible("Questionnaire text")
}
