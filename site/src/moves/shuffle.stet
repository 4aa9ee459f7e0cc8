// Puts a text's lines in a new order, with no thought for what they mean.
import ./outline { Item, back_over, first_lines, outline }
import ../text/draft { Draft }

// `items` is the new text's outline, and `landed` is the moved item's position in it.
pub data Shuffled { text: Text, items: List<Item>, landed: Size }

// Returns none if a section isn't taken past another heading.
pub fn shuffle(text: Str, items: [Item], from: Size, to: Size) -> Shuffled? {
  shift = if items[from].question is none {
    try section_shift(items, from, to)
  } else {
    Shift { start: from, end: from + 1, gap: if to > from { to + 1 } else { to } }
  }

  rearranged = rearrange(text, items, shift.order(items.size))
  Shuffled { text: rearranged, items: outline(Draft(rearranged)), landed: shift.new_start() }
}

// The items from `start` up to `end` go to just before the one at `gap`.
type Shift { start: Size, end: Size, gap: Size }

// A heading takes its questions with it, and never lands inside another section.
fn section_shift(items: [Item], from: Size, to: Size) -> Shift? {
  headings = List.filled_by(items.size, at => at).filter(at => items[at].question is none)
  end = headings.first_where(at => at > from) else items.size
  gap = if to > from {
    headings.first_where(at => at > to) else items.size
  } else {
    headings.last_where(at => at <= to) else headings[0]
  }

  if from <= gap <= end { none } else { Shift { start: from, end, gap } }
}

fn Shift.new_start(self) -> Size {
  if @gap <= @start { @gap } else { @gap - (@end - @start) }
}

// Lists the old positions of `count` items in their new order.
fn Shift.order(self, count: Size) -> List<Int> {
  all = List.filled_by(count, at => at)
  if @gap <= @start {
    return all[..@gap] + all[@start..@end] + all[@gap..@start] + all[@end..]
  }

  all[..@start] + all[@end..@gap] + all[@start..@end] + all[@gap..]
}

// An item takes its own lines, and the blank lines after it stay where they were.
fn rearrange(text: Str, items: [Item], order: [Int]) -> Text {
  lines = text.split('\n').list()
  starts = first_lines(lines, items) + [lines.size]
  ends = starts[1..].map(next => back_over(lines, next, :empty))

  var rearranged = List<Str>()
  rearranged.extend(lines[..starts[0]])
  for slot, item in order {
    rearranged.extend(lines[starts[item]..ends[item]])
    rearranged.extend(lines[ends[slot]..starts[slot + 1]])
  }

  rearranged.join("\n")
}
