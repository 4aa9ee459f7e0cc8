// How a sample interview's route shows on the form and in the text.
import ../paper/arrows { Place, Segment }
import ../paper/layout { Block, Content, number }
import ../rules/condition { Reply, reply_at }
import ../rules/form { Stop }
import ../rules/route { Route }
import ../rules/span { Span }
import ../text/draft { Draft, Entry, written_in }

pub type Standing = ahead | current | visited | skipped

// No interview is being traced.
pub const no_route = Route { stops: [], record: [] }

pub fn standing_of(route: Route, stop: Stop) -> Standing {
  if route.stops.last() == stop { return :current }
  if route.stops.has(stop) { return :visited }
  if stop is :question(at) | :check(at) and not route.stops.is_empty() and at <= route.record.size {
    return :skipped
  }

  :ahead
}

// Whether the interviewer has circled, ticked or written on this line of the form.
pub fn is_chosen(route: Route, content: Content) -> Bool {
  match content {
    :run(at, numbers, _) => written_within(route, at, numbers) is not none
    :boxes(at, boxes, _) => written_within(route, at, boxes.range) is not none
    :answer(at, answer) => reply_at(route.record, at) == answer.code
    :write_in(at, _) => reply_at(route.record, at) == written_in
    :outcome(at, is_yes) => route.stops.has(:check(at)) and route.stops.has(:question(at)) == is_yes
    else => false
  }
}

// The number that's written at a question, if it's one of these.
pub fn written_within(route: Route, at: Size, numbers: Span) -> Int? {
  value = try reply_at(route.record, at)
  if numbers.has(value) { value } else { none }
}

// For each skip that was taken, where it leads and the line that it's on.
pub fn skips_taken(route: Route, blocks: [Block]) -> Map<Stop, Place> {
  var taken = Map<Stop, Place>()
  for i, block in blocks {
    for j, strip in block.strips {
      if strip.skip is some(to) and is_chosen(route, strip.content) { taken[to] = (i, j) }
    }
  }

  taken
}

// Skips share arrows, so only the part from the skip that was taken is followed.
pub fn is_followed(segment: Segment, place: Place, taken: Map<Stop, Place>) -> Bool {
  from = taken.get(segment.to) else return false
  if segment.shape == :leaving { from == place } else { from < place }
}

pub data TracedLine { standing: Standing = :ahead, is_chosen: Bool = false }

// The route through the author's text, by line number.
pub fn traced_lines(route: Route, draft: Draft) -> Map<Size, TracedLine> {
  var lines = Map<Size, TracedLine>()
  for at, entry in draft.entries {
    standing = standing_of(route, :question(at))
    chosen = chosen_line(entry, reply_at(route.record, at))
    for line in entry.line..=entry.last_line {
      lines[line] = TracedLine { standing, is_chosen: chosen == line }
    }
  }

  lines
}

// The line of the text on which a reply is circled or written.
fn chosen_line(entry: Entry, reply: Reply) -> Size? {
  value = try reply
  if entry.boxes is some(boxes) and boxes.range.has(value) { return boxes.line }
  entry.write_in?.line else entry.answers.first_where(answer => answer.code == value)?.line
}

pub fn progress(route: Route) -> Text {
  now = route.stops.last() else return "Click any answer to trace an interview."
  answered = route.record.count(reply => reply is not none)
  tally = "({answered} answered, {route.record.size - answered} skipped)"
  if now is :end { "Finished {tally}" } else { "Now ask question {number(now)} {tally}" }
}
