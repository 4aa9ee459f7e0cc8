import test_tabs { css, open_tab }
import ../text/example
import ../text/questionnaire { read_questionnaire }

test "each condition in the guide is accepted at the end of the example" with test_tabs {
  tab = open_tab("/")
  tab.click("Guide")
  tips = tab.texts(css("dt")).filter(tip => tip.starts_with("ask if"))
  conditions = tips.join(" ").split_text("ask if").list()[1..].map(words => Text(words))
  expect conditions.size == 9
  for words in conditions {
    expect read_questionnaire("{example.water_and_nets}last: Well?\nask if{words}") is :accepted(_)
  }
}
