// An interviewer who runs a finger down the margin from a "Go to" gets to the number that it names.
part of arrows

// `lay_out` and `arrows` claim the first two of these conditions.
pub proof fn each_skip_has_its_arrow(
  form: Form,
  blocks: [Block],
  all: [Arrow],
  from: Place,
  to: Stop,
) {
  require is_layout_of(form, blocks) and are_arrows_of(blocks, all)
  require skip_at(blocks, from) == to and to is not :end
  claim any arrow in all { leads(blocks, all, from, to, arrow.lane, arrow.end) }

  skip_is_forward(form, blocks, from, to)
  k = blocks.find_where(block => block.stop == to) else return
  j = blocks[k].strips.find_where(strip => strip.is_numbered()) else return
  prove number_at(blocks, (k, j)) == to and from.0 < k
  own = all.find_where(arrow => arrow.to == to and arrow.start <= from) else return

  // No number is printed twice, so this is where the arrow lands.
  prove all[own].end.0 == k
  is_unbroken(form, blocks, all, from, own)
}

// A line leaves the skip in just one lane, and runs down it to an arrowhead at the number. Nothing
// else is drawn in that lane on the way, and there's no earlier arrowhead.
pub spec fn leads(
  blocks: [Block],
  all: [Arrow],
  from: Place,
  to: Stop,
  lane: Size,
  end: Place,
) -> Bool {
  from < end
    and number_at(blocks, end) == to
    and shows(blocks, all, from, Segment { to, lane, shape: :leaving })
    and shows(blocks, all, end, Segment { to, lane, shape: :landing })
    and (every place: Place {
      if from < place < end {
        shows(blocks, all, place, Segment { to, lane, shape: :passing })
      }
    })
    and every place: Place {
      every other: Segment {
        if from <= place <= end and shows(blocks, all, place, other) {
          (other.lane == lane) == (other.to == to)
            and if other.lane == lane and other.shape == :landing { place == end }
        }
      }
    }
}

// Whether `segments` gives this one for a line of the form.
pub spec fn shows(blocks: [Block], all: [Arrow], place: Place, segment: Segment) -> Bool {
  is_drawn(all, place, skip_at(blocks, place), segment)
}

proof fn skip_is_forward(form: Form, blocks: [Block], from: Place, to: Stop) {
  require is_layout_of(form, blocks) and skip_at(blocks, from) == to
  claim has_block(blocks, to) and rank(form, blocks[from.0].stop) < rank(form, to)

  // Each printed skip is one of the form's jumps.
  form.jumps_go_forward(form.position(blocks[from.0].stop), to)
}

proof fn is_unbroken(form: Form, blocks: [Block], all: [Arrow], from: Place, own: Size) {
  require is_layout_of(form, blocks) and are_arrows_of(blocks, all) and own < all.size
  require skip_at(blocks, from) == all[own].to and all[own].start <= from < all[own].end
  claim leads(blocks, all, from, all[own].to, all[own].lane, all[own].end)

  // A skip never joins an arrow's lane above its start or below its end.
  prove every arrow in all {
    every place: Place {
      if skip_at(blocks, place) == arrow.to { arrow.start <= place < arrow.end }
    }
  } by {
    is_alongside(form, blocks, all, arrow, place)
  }
}

proof fn is_alongside(form: Form, blocks: [Block], all: [Arrow], arrow: Arrow, place: Place) {
  require is_layout_of(form, blocks) and are_arrows_of(blocks, all) and all.has(arrow)
  require skip_at(blocks, place) == arrow.to
  claim arrow.start <= place < arrow.end

  skip_is_forward(form, blocks, place, arrow.to)
}
