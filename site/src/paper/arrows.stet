// The arrows in the form's margin. All the skips to one place share an arrow.
//
// Each line of the form draws its own segment of each arrow that passes it. So nothing has to be
// measured, and an arrow carries on over a page break.
import ./layout { Block, has_block, is_layout_of, rank }
import ../rules/form { Form, Stop }

part finger

// A line of the form, as the position of its block and its position in that block.
pub type Place = (Size, Size)

// Lane 0 is the nearest to the text.
pub data Arrow { to: Stop, start: Place, end: Place, lane: Size = 0 }

pub type Shape = passing | leaving | landing
pub data Segment { to: Stop, lane: Size, shape: Shape }

pub fn arrows(blocks: [Block]) -> List<Arrow> {
  claim terminates
  claim never panics
  claim are_arrows_of(blocks, result)

  var starts = Map<Stop, Place>(), found = List<Arrow>()
  for i, block in blocks {
    invariant every to, start in starts { start.0 < i and skip_at(blocks, start) == to }
    invariant every from: Place {
      if from.0 < i and skip_at(blocks, from) is some(to) {
        starts.get(to) is some(start) and start <= from
      }
    }

    invariant every arrow in found { is_true(blocks, arrow) and arrow.end.0 < i }
    invariant every j, later in found {
      every k in 0..j { found[k].end.0 < later.end.0 }
    }

    invariant serve_skips(blocks, found, i)

    // "End interview" gets no arrow, since there's nothing left to find.
    if starts.get(block.stop) is some(start)
        and block.strips.find_where(strip => strip.is_numbered()) is some(j) {
      found.push(Arrow { to: block.stop, start, end: (i, j) })
    }

    for j, strip in block.strips {
      invariant every to, start in starts { start < (i, j) and skip_at(blocks, start) == to }
      invariant every from: Place {
        if from < (i, j) and skip_at(blocks, from) is some(to) {
          starts.get(to) is some(start) and start <= from
        }
      }

      if strip.skip is some(to) and not starts.has(to) { starts[to] = (i, j) }
    }
  }

  in_lanes(found)
}

// The arrows come in the order in which they land, so one that spans another goes outside it.
fn in_lanes(unplaced: [Arrow]) -> List<Arrow> {
  claim result.size == unplaced.size
  claim every i, arrow in unplaced { result[i] == Arrow { ..arrow, lane: result[i].lane } }

  // No two arrows run into each other, which would send a finger to the wrong question.
  claim every j, later in result {
    every i in 0..j { not collide(result[i], later) }
  }

  var placed = List<Arrow>()
  for at, next in unplaced {
    invariant placed.size == at
    invariant every i, arrow in placed {
      arrow.lane <= i and arrow == Arrow { ..unplaced[i], lane: arrow.lane }
    }

    var arrow = Arrow { ..next, lane: 0 }
    for inner in placed {
      invariant arrow.lane <= at

      if inner.start > arrow.start { arrow.lane = max(arrow.lane, inner.lane + 1) }
    }

    while placed.any(other => collide(other, arrow)) {
      decreases at - arrow.lane
      invariant arrow.lane <= at

      arrow.lane += 1
    }

    placed.push(arrow)
  }

  placed
}

fn collide(a: Arrow, b: Arrow) -> Bool {
  a.lane == b.lane and a.start <= b.end and b.start <= a.end
}

// What's drawn beside the line at `place`, which has this skip.
pub fn segments(all: [Arrow], place: Place, skip: Stop?) -> List<Segment> {
  claim terminates
  claim never panics
  claim every segment: Segment { result.has(segment) == is_drawn(all, place, skip, segment) }

  var found = List<Segment>()
  for arrow in all {
    (to, lane) = (arrow.to, arrow.lane)
    if arrow.start < place < arrow.end { found.push(Segment { to, lane, shape: :passing }) }
    if skip == to { found.push(Segment { to, lane, shape: :leaving }) }
    if place == arrow.end { found.push(Segment { to, lane, shape: :landing }) }
  }

  found
}

// The rest of this file says what makes the arrows right. finger.stet proves from it that someone
// who follows one gets to the right place.

pub spec fn are_arrows_of(blocks: [Block], all: [Arrow]) -> Bool {
  serve_skips(blocks, all, blocks.size)
    and (every arrow in all { is_true(blocks, arrow) })
    and every j, later in all {
      every i in 0..j { all[i].end.0 < later.end.0 and not collide(all[i], later) }
    }
}

// Whether each skip down to one of the first `count` blocks has an arrow that goes past it.
pub spec fn serve_skips(blocks: [Block], all: [Arrow], count: Size) -> Bool {
  every from: Place {
    every end: Place {
      if from.0 < end.0 < count
          and number_at(blocks, end) is some(to)
          and skip_at(blocks, from) == to {
        any arrow in all { arrow.to == to and arrow.start <= from }
      }
    }
  }
}

// An arrow goes down from a skip to the number that it names.
pub spec fn is_true(blocks: [Block], arrow: Arrow) -> Bool {
  arrow.start < arrow.end
    and skip_at(blocks, arrow.start) == arrow.to
    and number_at(blocks, arrow.end) == arrow.to
}

pub spec fn is_drawn(all: [Arrow], place: Place, skip: Stop?, segment: Segment) -> Bool {
  any arrow in all {
    arrow.to == segment.to and arrow.lane == segment.lane and match segment.shape {
      :passing => arrow.start < place < arrow.end
      :leaving => skip == arrow.to
      :landing => place == arrow.end
    }
  }
}

pub spec fn skip_at(blocks: [Block], place: Place) -> Stop? {
  (i, j) = place
  if i < blocks.size and j < blocks[i].strips.size { blocks[i].strips[j].skip } else { none }
}

// The stop whose number is printed on a line.
pub spec fn number_at(blocks: [Block], place: Place) -> Stop? {
  (i, j) = place
  is_numbered = i < blocks.size and j < blocks[i].strips.size and blocks[i].strips[j].is_numbered()
  if is_numbered { blocks[i].stop } else { none }
}
