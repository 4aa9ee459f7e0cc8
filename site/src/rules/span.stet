// Whole numbers are dealt with a span at a time, so nine digits cost no more than two.

// The numbers from `low` to `high`, with both ends.
pub data Span { low: Int, high: Int } where low <= high

pub fn single(value: Int) -> Span { Span { low: value, high: value } }

pub fn Span.has(self, value: Int) -> Bool { @low <= value <= @high }

pub fn is_among(value: Int, spans: [Span]) -> Bool { spans.any(span => span.has(value)) }

// Cuts a span wherever one of the others begins or ends.
pub fn Span.cut_by(self, others: [Span]) -> List<Span> {
  claim @is_tiled_by(result)
  claim every piece in result {
    every other in others { not piece.straddles(other) }
  }

  var pieces = List<Span>(), low = @low
  loop {
    decreases @high - low

    var high = @high
    for other in others {
      if low < other.low { high = min(high, other.low - 1) }
      if other.has(low) { high = min(high, other.high) }
    }

    pieces.push(Span { low, high })
    if high == @high { return pieces }
    low = high + 1
  }
}

// Joins each piece of a span to the one before it, if their lowest numbers have the same outcome.
pub fn joined_by<T: Equal>(pieces: [Span], outcome: fn(Int) -> T) -> List<Span> {
  var runs = List<Span>()
  for piece in pieces {
    if edit runs.last() is some(run) and outcome(run.low) == outcome(piece.low) {
      run.high = piece.high
    } else {
      runs.push(piece)
    }
  }

  runs
}

// Whether a span is partly inside another, and partly outside.
pub spec fn Span.straddles(self, other: Span) -> Bool {
  @low < other.low <= @high or @low <= other.high < @high
}

// Whether the pieces have each of a span's numbers once, lowest first, and no others.
pub spec fn Span.is_tiled_by(self, pieces: [Span]) -> Bool {
  (every value: Int { is_among(value, pieces) == @has(value) }) and every j, later in pieces {
    every i in 0..j { pieces[i].high < later.low }
  }
}

test "a span is cut at each edge that's inside it, however the others overlap" {
  others = [Span { low: 15, high: 49 }, single(98), Span { low: 0, high: 15 }, single(95)]
  expect Span { low: 12, high: 95 }.cut_by(others).map(piece => (piece.low, piece.high))
    == [(12, 14), (15, 15), (16, 49), (50, 94), (95, 95)]
}
