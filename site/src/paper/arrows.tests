import ./layout { lay_out }
import ../text/example
import ../text/fixtures { accepted }

// Runs a finger down a lane from a line, and returns the stop at which it meets an arrowhead.
fn finger_lands(blocks: [Block], from: Place, lane: Size) -> Stop? {
  all = arrows(blocks)
  for i, block in blocks {
    for j, strip in block.strips {
      if (i, j) <= from { continue }
      shapes = segments(all, (i, j), strip.skip).filter(it => it.lane == lane).map(it => it.shape)
      if shapes == [:landing] { return block.stop }
      if not shapes.has(:passing) { return none }
    }
  }

  none
}

test "each skip's arrow runs unbroken to the place that it names" {
  blocks = lay_out(accepted(example.water_and_nets))
  for i, block in blocks {
    for j, strip in block.strips {
      leaving = segments(arrows(blocks), (i, j), strip.skip).filter(it => it.shape == :leaving)
      landings = leaving.map(it => finger_lands(blocks, (i, j), it.lane))
      if strip.skip is none | some(:end) {
        expect landings == []
      } else {
        expect landings == [strip.skip]
      }
    }
  }
}

test "a longer arrow goes round a shorter one, and a free lane is used again" {
  text = "a: A?\n1\n2\nb: B?\nask if a = 1\n1\n2\nc: C?\nask if b = 1\nd: D?\nask if a = 1\n"
    + "e: E?\n1\n2\nf: F?\nask if e = 1\ng: G?"
  expect arrows(lay_out(accepted(text))).map(arrow => (arrow.to, arrow.lane))
    == [(:question(3), 0), (:question(4), 1), (:question(6), 0)]
}
