import test_tabs { open_tab, wait }
import ../views/fixtures { field, open_and_type }

with test_tabs

test "Undo takes back a burst of typing or a move, and Redo brings it back" {
  tab = open_tab("/")
  example = tab.value(field)
  tab.type(field, "a: A?\nb: B?")
  tab.press("alt+up")
  tab.press("x")
  wait(2s)
  tab.press("y")

  for expected in ["b: B?x\na: A?", "b: B?\na: A?", "a: A?\nb: B?"] {
    tab.press("ctrl+z")
    expect tab.value(field) == expected
  }

  tab.click("Undo")
  expect tab.value(field) == example and tab.is_disabled("Undo")
  tab.click("Redo")
  tab.press("ctrl+shift+z")
  expect tab.value(field) == "b: B?\na: A?"
}

test "typing straight after an Undo leaves nothing to redo" {
  tab = open_and_type("a: A?")
  tab.press("ctrl+z")
  tab.press("x")
  expect tab.is_disabled("Redo") and not tab.is_disabled("Undo")
}

test "another tab's typing shows here, and can't be undone from here" {
  (first, second) = (open_tab("/"), open_tab("/"))
  first.type(field, "a: A?")
  second.type(field, "b: B?")
  wait(1s)
  expect first.value(field) == "b: B?" and first.is_disabled("Undo")
}
