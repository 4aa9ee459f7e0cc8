import test_tabs { css, open_tab }
import ../text/example
import ../text/fixtures as texts { accepted }
import ../text/questionnaire { read_questionnaire }

test "each condition in the guide is accepted at the end of the example" with test_tabs {
  tab = open_tab("/")
  tab.click("Guide")
  tips = tab.texts(css("dt")).filter(tip => tip.starts_with("ask if"))
  conditions = tips.join(" ").split_text("ask if").list()[1..].map(words => Text(words))
  expect conditions.size == 9
  for words in conditions {
    expect read_questionnaire("{example.water_and_nets}last: Well?\nask if{words}") is :accepted(_)
  }
}

test "the guide's ending, typed as it's shown, ends the interview" with test_tabs {
  tab = open_tab("/")
  tab.click("Guide")
  [tip] = tab.texts(css("dt")).filter(it => it.contains("->")) else panic("there's one")
  typed = tip.replace(" 1 ", "\n1 ").replace(" 2 ", "\n2 ")
  expect accepted("{typed}\nlast: Well?").form.printed_skip(0, 2) == :end
}
