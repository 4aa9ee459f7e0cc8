import test_tabs { BrowserTab, css, open_tab, wait }

with test_tabs

const field = "Questionnaire text"

fn pick(tab: BrowserTab, item: Str) {
  tab.click("New")
  tab.click(item)
}

fn open_bytes(tab: BrowserTab, bytes: [u8]) {
  tab.add_file("survey.txt", "text/plain", bytes)
  tab.type("Open", "survey.txt")
  wait(1s)
}

test "a new questionnaire asks first, but only if there's work to lose" {
  tab = open_tab("/")
  pick(tab, "A short start")
  expect tab.texts(css(".skip")) == ["Go to 3"]

  tab.type(field, "a: Mine?")
  pick(tab, "The water and nets example")
  tab.click("Cancel")
  expect tab.value(field) == "a: Mine?"

  pick(tab, "The water and nets example")
  tab.click("Replace")
  expect tab.value(field) == example.water_and_nets
  tab.click("Undo")
  expect tab.value(field) == "a: Mine?"
}

test "a file from Windows opens with plain line endings" {
  tab = open_tab("/")
  open_bytes(tab, "\u{feff}# Nets\r\na: Any?\r\n")
  expect tab.value(field) == "# Nets\na: Any?\n" and tab.texts(css(".sheet h2")) == ["Nets"]
}

test "a file that isn't text changes nothing" {
  tab = open_tab("/")
  open_bytes(tab, [0x50, 0xff, 0xc0])
  expect tab.is_visible("That isn’t a plain text file, so it wasn’t opened.")
  expect tab.value(field) == example.water_and_nets
}

test "the text downloads under its title" {
  tab = open_tab("/")
  tab.type(field, "# Gulu / Lira: nets\na: Any?")
  tab.click("Download")
  expect tab.downloads().map(it => (it.name, it.text()))
    == [("gulu-lira-nets.txt", tab.value(field))]
}

test "a text with no title has an untitled form, and Ctrl+S downloads it as questionnaire.txt" {
  tab = open_tab("/")
  tab.type(field, "nets: Any nets?")
  expect tab.texts(css(".sheet h2")) == ["Untitled questionnaire"]
  tab.press("ctrl+s")
  expect tab.downloads().map(it => (it.name, it.text()))
    == [("questionnaire.txt", "nets: Any nets?")]
}
