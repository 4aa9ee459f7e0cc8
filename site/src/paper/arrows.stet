// The arrows in the form's margin. All the skips to one place share an arrow.
//
// Each line of the form draws its own segment of each arrow that passes it. So nothing has to be
// measured, and an arrow carries on over a page break.
import ./layout { Block }
import ../rules/form { Stop }

// A line of the form, as the position of its block and its position in that block.
pub type Place = (Size, Size)

// Lane 0 is the nearest to the text.
pub data Arrow { to: Stop, start: Place, end: Place, lane: Size = 0 }

pub type Shape = passing | leaving | landing
pub data Segment { to: Stop, lane: Size, shape: Shape }

pub fn arrows(blocks: [Block]) -> List<Arrow> {
  var starts = Map<Stop, Place>(), found = List<Arrow>()
  for i, block in blocks {
    for j, strip in block.strips {
      if strip.skip is some(to) and not starts.has(to) { starts[to] = (i, j) }

      // "End interview" gets no arrow, since there's nothing left to find.
      if strip.content is :question(_) | :check and starts.get(block.stop) is some(start) {
        found.push(Arrow { to: block.stop, start, end: (i, j) })
      }
    }
  }

  in_lanes(found)
}

// The arrows come in the order in which they land, so one that spans another goes outside it.
fn in_lanes(unplaced: [Arrow]) -> List<Arrow> {
  // No two arrows run into each other, which would send a finger to the wrong question.
  claim every j, later in result {
    every i in 0..j { not collide(result[i], later) }
  }

  var placed = List<Arrow>()
  for next in unplaced {
    var arrow = copy next
    for inner in placed {
      if inner.start > arrow.start { arrow.lane = max(arrow.lane, inner.lane + 1) }
    }

    while placed.any(other => collide(other, arrow)) { arrow.lane += 1 }
    placed.push(arrow)
  }

  placed
}

fn collide(a: Arrow, b: Arrow) -> Bool {
  a.lane == b.lane and a.start <= b.end and b.start <= a.end
}

// What's drawn beside the line at `place`, which has this skip.
pub fn segments(all: [Arrow], place: Place, skip: Stop?) -> List<Segment> {
  var found = List<Segment>()
  for arrow in all {
    (to, lane) = (arrow.to, arrow.lane)
    if arrow.start < place < arrow.end { found.push(Segment { to, lane, shape: :passing }) }
    if skip == to { found.push(Segment { to, lane, shape: :leaving }) }
    if place == arrow.end { found.push(Segment { to, lane, shape: :landing }) }
  }

  found
}
