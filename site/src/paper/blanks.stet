// The spaces to write in. "___" prints as a line, and "[___]" as a box for each of three digits.

pub type Piece = words(Text) | line | boxes(Size)

const underscore = ascii_set("_")

pub fn pieces(text: Str) -> List<Piece> {
  var found = List<Piece>()
  var words_start = 0, at = 0
  while at < text.size {
    (blank, end) = blank_at(text, at) else {
      at += 1
      continue
    }

    found.extend([:words(text[words_start..at].trim()), blank])
    at = end
    words_start = end
  }

  found.push(:words(text[words_start..].trim()))
  found.filter(piece => piece != :words(""))
}

// Returns the blank that starts at a byte, and where it ends.
fn blank_at(bytes: [u8], at: Size) -> (Piece, Size)? {
  if bytes[at] == '[' {
    close = bytes.skip(at + 1, underscore)
    if close > at + 1 and bytes.get(close) == ']' { return (:boxes(close - at - 1), close + 1) }
  }

  end = bytes.skip(at, underscore)
  if end - at >= 3 { (:line, end) } else { none }
}

// How many boxes a text has, if they're in one group and it has no other blank.
pub fn lone_boxes(text: Str) -> Size? {
  [:boxes(count)] = pieces(text).filter(piece => piece is not :words(_)) else return none
  count
}

pub fn has_boxes(text: Str) -> Bool {
  for at, byte in text.bytes {
    if byte == '[' and blank_at(text, at) is some((:boxes(_), _)) { return true }
  }

  false
}

pub fn without_blanks(text: Str) -> Text {
  pieces(text)
    .filter_map(piece => if piece is :words(words) { some(words) } else { none })
    .join(" ")
}

expect pieces("Village ___ House [__]") == [:words("Village"), :line, :words("House"), :boxes(2)]
expect pieces("a_b [é] [] [__") == [:words("a_b [é] [] [__")]
expect without_blanks("Other ______") == "Other"
