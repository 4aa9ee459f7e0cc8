import test_tabs { css, open_tab, wait }
import ./fixtures { field, nets, open_and_type, open_with }

with test_tabs

// Typing.

test "what's typed becomes a form, and is still there after a reload" {
  tab = open_and_type(nets)
  expect tab.texts(css(".gutter")) == ["1", "2", "3"]
  tab.reload()
  expect tab.value(field) == nets
  expect tab.texts(css(".skip")) == ["Go to 3"]
}

test "typing goes on when the browser's storage is full" {
  tab = open_tab("/")
  tab.set_storage_full(true)
  tab.type(field, nets)
  wait(1s)
  expect tab.value(field) == nets and tab.texts(css(".skip")) == ["Go to 3"]
}

test "a comment at the end of a line looks like one" {
  tab = open_and_type("// Old\n## Nets // draft\na: Yes//no?\n1 Yes // check // twice")
  expect tab.texts(css(".as-comment")) == ["// Old", "// draft", "// check // twice"]
}

test "a condition that's pasted with a space that doesn't break shows, and can be edited" {
  comment = each("", " // ask if unsure")
  text = "nets: Do you have a net?\n  1 Yes\n  2 No\n\nhung: Is it hung?\n  ask\u{a0}if nets = 1{comment}\n  1 Yes\n  2 No"
  tab = open_and_type("")
  tab.paste(field, text)
  for _ in 0..2 {
    expect tab.value(field) == text and tab.count(css(".line")) == 8
    expect tab.count(css(".as-condition b")) == 1 and tab.count(css(".problem, .toast")) == 0
    expect tab.texts(css("#stop-1 .answer")) == ["1 Yes", "2 No End interview"]
    tab.reload()
  }

  tab.type(field, text.replace("= 1", "= 2"))
  expect tab.texts(css("#stop-1 .answer")) == ["1 Yes End interview", "2 No"]
}

test "clicking in a question's text brings it into view on the form" {
  set_time_limit(120s)
  tab = open_tab("/")
  tab.set_reduced_motion(true)
  tab.resize(1200, 800)
  expect tab.bounding_box(css("#stop-5")).y > 800.0

  line = tab.bounding_box(css("#line-24"))
  top = tab.bounding_box(field)
  tab.point_at(css(".scroller"), 200.0, line.y - top.y + 5.0)
  tab.pointer_down()
  tab.pointer_up()
  wait(1s)
  expect 0.0 < tab.bounding_box(css("#stop-5")).y < 750.0
}

// A text that's refused.

test "a refused condition is highlighted and explained, and the form fades until it's mended" {
  tab = open_and_type(nets.replace("= 1", "= 3"))
  expect tab.texts(css(".problem")) == ["Line 5. “has” doesn’t offer the code 3. It offers 1, 2."]
  expect tab.texts(css(".line.refused")) == ["ask if has = 3"]
  expect tab.is_visible(css(".refusal"))

  // The text was last accepted just before its condition was typed.
  expect tab.texts(css(".stale .lead")) == ["1 Any nets?", "2 How old?"]

  tab.click(css(".problem"))
  expect tab.is_focused(field)
  tab.type(field, nets)
  expect tab.count(css(".problem, .stale, .refusal, .line.refused")) == 0
}

test "a refused text has its problems counted, and listed in the order of their lines" {
  tab = open_with("""
    # Nets
    # Water
    not: Why not?
    age:
    nets: Any nets?
      1 Yes
      Why? ___
    """)
  expect tab.texts(css(".refusal"))
    == ["This text is refused. Fix 4 problems in it to get a form that you can print."]
  expect tab.texts(css(".problem")) == [
    "Line 2. A form has one title, at the top. Begin a section with ## instead.",
    "Line 3. Conditions use the word “not”, so choose another name.",
    "Line 4. Type the question after “age:”.",
    "Line 7. When a question has several answers, each needs a code, as in “96 Other: ___”.",
  ]
}

test "a refused text has no form when the page opens" {
  tab = open_and_type(nets.replace("has = 1", "name asked"))
  tab.reload()
  expect tab.has_text(css(".problem"), "“name” is question 3, which hasn’t been answered yet.")
  expect tab.count(css(".sheet")) == 0
}

test "a saved text with a line that's refused still opens, shows its problem and can't be printed" {
  text = "{nets}\n{each("### Old nets", "1 Ann\nask if has = 1", "size: How big? [__] feet")}"
  tab = open_with(text)
  tab.reload()
  expect tab.value(field) == text
  expect tab.texts(css(".refused .typed")) == [Text(text.cut_last('\n').1 else "")]
  expect tab.count(css(".problem")) == 1 and tab.is_disabled("Print")
}
