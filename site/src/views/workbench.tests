import test_tabs { css, open_tab }
import ./fixtures { field, open_and_type }

with test_tabs

test "on a phone the form is a tab, and nothing is too wide" {
  set_time_limit(120s)
  tab = open_tab("/")
  tab.resize(390, 800)
  expect not tab.is_visible(css(".sheet"))
  tab.click("Form")
  expect tab.is_visible(css(".sheet")) and not tab.is_visible(field)
  expect not tab.overflows_horizontally(css("html"))
    and not tab.overflows_horizontally(css(".desk"))

  tab.resize(1200, 800)
  expect tab.is_visible(css(".sheet")) and tab.is_visible(field)
}

test "only the form is printed, whole, whichever tab is open" {
  set_time_limit(120s)
  tab = open_tab("/")
  tab.click("Question 1: 1 Yes")
  tab.resize(each(390, 1200), 800)
  tab.set_printing(true)
  expect tab.is_visible(css(".closing")) and tab.bounding_box(css("body")).height > 2000.0
  expect not tab.is_visible(field) and not tab.is_visible("Print")
  expect not tab.is_visible(css(".progress"))
}

test "a refused text prints no form, even from the browser's own menu" {
  set_time_limit(120s)
  tab = open_and_type("a: A?\nask if a = 1")
  expect tab.is_disabled("Print") and tab.texts(css(".numeral")) == ["1"]
  tab.set_printing(true)
  expect tab.is_visible(css(".refusal")) and tab.texts(css(".numeral")) == []
}
