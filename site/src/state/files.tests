import test_tabs { BrowserTab, css, open_tab }
import ../views/fixtures { field, open_and_type, open_with }

with test_tabs

fn pick(tab: BrowserTab, item: Str) {
  tab.click("New")
  tab.click(item)
}

test "a new questionnaire asks first, but only if there's work to lose" {
  tab = open_tab("/")
  pick(tab, "A short start")
  expect tab.texts(css(".skip")) == ["Go to 3"]

  tab.type(field, "a: Mine?")
  pick(tab, "The water and nets example")
  tab.click("Cancel")
  expect tab.value(field) == "a: Mine?"

  pick(tab, "The water and nets example")
  tab.click("Replace")
  expect tab.value(field) == example.water_and_nets
  tab.click("Undo")
  expect tab.value(field) == "a: Mine?"
}

test "a file from Windows opens with plain line endings" {
  tab = open_with("\u{feff}# Nets\r\na: Any?\r\n", shown: "# Nets\na: Any?\n")
  expect tab.texts(css(".sheet h2")) == ["Nets"]
}

test "a file that isn't text changes nothing" {
  tab = open_with([0x50, 0xff, 0xc0], shown: example.water_and_nets)
  expect tab.is_visible("That isn’t a plain text file, so it wasn’t opened.")
}

test "the text downloads under its title" {
  tab = open_and_type("# Gulu / Lira: nets\na: Any?")
  tab.click("Download")
  expect tab.downloads().map(it => (it.name, it.text()))
    == [("gulu-lira-nets.txt", tab.value(field))]
}

test "a text with no title has an untitled form, and Ctrl+S downloads it as questionnaire.txt" {
  tab = open_and_type("nets: Any nets?")
  expect tab.texts(css(".sheet h2")) == ["Untitled questionnaire"]
  tab.press("ctrl+s")
  expect tab.downloads().map(it => (it.name, it.text()))
    == [("questionnaire.txt", "nets: Any nets?")]
}
