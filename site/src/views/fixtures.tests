import test_tabs { BrowserTab, open_tab, wait }

// Opens a text as a file, since typing a long one would make a form at every key.
pub fn open_with(text: Str) -> BrowserTab {
  tab = open_tab("/")
  tab.add_file("survey.txt", "text/plain", text.bytes)
  tab.type("Open", "survey.txt")
  wait(1s)
  expect tab.value("Questionnaire text") == text
  tab
}
