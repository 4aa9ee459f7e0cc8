// What the page's tests share.
import test_tabs { BrowserTab, css, open_tab, wait }

// The field in which the author types.
pub const field = "Questionnaire text"

pub const nets = "has: Any nets?\n1 Yes\n2 No\nage: How old?\nask if has = 1\nname: Your name?"

// Opens the page and types a text, which leaves the caret at its end.
pub fn open_and_type(text: Str) -> BrowserTab {
  tab = open_tab("/")
  tab.type(field, text)
  tab
}

// Opens the page, and then a file. It's for a long text, since typing makes a form at every key.
// The field should then have `shown`, if that isn't just what's in the file.
pub fn open_with(file: [u8], shown: Str? = none) -> BrowserTab {
  tab = open_tab("/")
  tab.add_file("survey.txt", "text/plain", file)
  tab.type("Open", "survey.txt")
  wait(1s)
  expect tab.value(field) == (shown else file.utf8_lossy())
  tab
}

// The lines under a question's or a check box's number.
pub fn lines_of(tab: BrowserTab, number: Str) -> List<Text> {
  tab.texts(css("#stop-{number} .answer, #stop-{number} .clause, #stop-{number} .outcome"))
}
