// Whole numbers are dealt with a span at a time, so nine digits cost no more than two.

// The numbers from `low` to `high`, with both ends.
pub data Span { low: Int, high: Int } where low <= high

pub fn single(value: Int) -> Span { Span { low: value, high: value } }

pub fn Span.has(self, value: Int) -> Bool { @low <= value <= @high }

pub fn is_among(value: Int, spans: [Span]) -> Bool { spans.any(span => span.has(value)) }

// Cuts a span wherever one of the others begins or ends.
pub fn Span.cut_by(self, others: [Span]) -> List<Span> {
  claim are_tiles(result, @low, @high)
  claim result.first()?.low == @low and result.last()?.high == @high
  claim every i in 1..result.size { result[i].low == result[i - 1].high + 1 }
  claim every piece in result {
    every other in others { not piece.straddles(other) }
  }

  var pieces = List<Span>(), low = @low
  loop {
    decreases @high - low
    invariant @has(low) and are_tiles(pieces, @low, low - 1)
    invariant every piece in pieces {
      piece.high < low and every other in others { not piece.straddles(other) }
    }

    var high = @high
    for other in others {
      if low < other.low { high = min(high, other.low - 1) }
      if other.has(low) { high = min(high, other.high) }
    }

    pieces.push(Span { low, high })
    if high == @high { return pieces }
    low = high + 1
  }
}

// Divides a span into the longest runs with one outcome, which only changes at the others' ends.
pub fn Span.runs<T: Equal>(self, others: [Span], outcome: pure fn(Int) -> T) -> List<Span> {
  proved require every piece: Span {
    if every other in others { not piece.straddles(other) } {
      every value in piece.low..=piece.high { outcome(value) == outcome(piece.low) }
    }
  }

  claim are_tiles(result, @low, @high)
  claim every run in result {
    every value in run.low..=run.high { outcome(value) == outcome(run.low) }
  }

  claim every i in 1..result.size { outcome(result[i - 1].low) != outcome(result[i].low) }

  pieces = @cut_by(others)
  var runs = List<Span>(), run = pieces[0]
  for at in 1..pieces.size {
    invariant run.high == pieces[at - 1].high and are_tiles(runs, @low, run.low - 1)
    invariant run.low >= @low and every earlier in runs { earlier.high < run.low }
    invariant every value in run.low..=run.high { outcome(value) == outcome(run.low) }
    invariant every earlier in runs {
      every value in earlier.low..=earlier.high { outcome(value) == outcome(earlier.low) }
    }

    invariant every i in 1..runs.size { outcome(runs[i - 1].low) != outcome(runs[i].low) }
    invariant if runs.last() is some(earlier) { outcome(earlier.low) != outcome(run.low) }

    piece = pieces[at]
    if outcome(piece.low) == outcome(run.low) {
      run.high = piece.high
    } else {
      runs.push(run)
      run = piece
    }
  }

  runs + [run]
}

// Whether a span is partly inside another, and partly outside.
pub spec fn Span.straddles(self, other: Span) -> Bool {
  @low < other.low <= @high or @low <= other.high < @high
}

// Whether the pieces have each number from `low` to `high` once, lowest first, and no others.
pub spec fn are_tiles(pieces: [Span], low: Int, high: Int) -> Bool {
  (every value: Int { is_among(value, pieces) == (low <= value <= high) })
    and every j, later in pieces {
      every i in 0..j { pieces[i].high < later.low }
    }
}

test "a span is cut at each edge that's inside it, however the others overlap" {
  others = [Span { low: 15, high: 49 }, single(98), Span { low: 0, high: 15 }, single(95)]
  expect Span { low: 12, high: 95 }.cut_by(others).map(piece => (piece.low, piece.high))
    == [(12, 14), (15, 15), (16, 49), (50, 94), (95, 95)]
}
