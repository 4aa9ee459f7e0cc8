// The proof about the arrows ends at each line's segments. These tests follow what Chromium draws.
import test_tabs { BoundingBox, css }
import ./fixtures { open_with }
import ../text/author { gave, plain_plan, random_plan }

with test_tabs

fn is_level_with(y: F64, box: BoundingBox) -> Bool { box.y < y < box.y + box.height }

// A segment's line is its right edge.
fn joins(upper: BoundingBox, lower: BoundingBox) -> Bool {
  (upper.x + upper.width - lower.x - lower.width).abs() < 1.5
    and (upper.y + upper.height - lower.y).abs() < 0.5
}

fn expect_arrows_to_match(text: Str) {
  tab = open_with(text)
  tab.resize(680, 1000)
  tab.set_printing(true)
  [skips, numerals, leaving, passing, landing] = [
    ".skip", ".numeral", ".leaving", ".passing", ".landing",
  ].map(it => tab.bounding_boxes(css(it))) else panic("there are five")

  numbers = tab.texts(css(".numeral"))
  shown = skips.map(skip => {
    var finger =
      leaving.first_where(it => is_level_with(it.y, skip)) else return Text("End interview")
    expect (finger.x - skip.x - skip.width).abs() < 1.0
    while not landing.any(it => joins(finger, it)) {
      finger = passing.first_where(it => joins(finger, it)) else return Text("a broken line")
    }

    heads = landing
      .filter(it => joins(finger, it))
      .filter_map(head => numerals.find_where(it => is_level_with(head.y + head.height, it)))
    "Go to {heads.map(at => numbers[at]).join(" or ")}"
  })

  expect shown == tab.texts(css(".skip"))
  expect landing.size == Set.of(shown.filter(it => it != "End interview")).size
}

test "on paper, each line runs from its skip to an arrowhead at the number that it names" {
  set_time_limit(5m)
  size = each(20, 25, 30, 40, 120)
  expect_arrows_to_match(random_plan(size, size, has_numbers: size == 25).text())
}

test "a dozen arrows side by side can each be followed" {
  set_time_limit(5m)
  rules = [none] + List.filled_by(13, i => some(gave(0, i + 1))) + [none]
  expect_arrows_to_match(plain_plan(rules, 13).text())
}
