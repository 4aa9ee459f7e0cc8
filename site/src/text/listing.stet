// The author's text as the editor shows it, line by line.
import ./line { Kind, Line, read_line }

pub type Style = plain | comment | heading | note | question | condition | answer

// `start` is the line's name, code or keyword, and `rest` is what follows it, up to any `comment`.
// `question` is a question's position, and is only given on its first line.
pub data Listed { style: Style, start: Text, rest: Text, comment: Text, question: Size? }

pub fn listing(text: Str) -> List<Listed> {
  spec typed_lines = text.split('\n').list()

  // The field's own letters are clear, so this is all that the author sees of their text.
  claim terminates
  claim never panics
  claim result.size == typed_lines.size
    and every at, line in result { line.start + line.rest + line.comment == typed_lines[at] }

  var listed = List<Listed>(), questions = 0
  for typed in text.split('\n').list() {
    Line { kind, start, rest, comment, .. } = read_line(typed)
    question = if kind is :question(_, _) { some(questions) } else { none }
    if question is not none { questions += 1 }
    listed.push(Listed { style: style_of(kind), start, rest, comment, question })
  }

  listed
}

fn style_of(kind: Kind) -> Style {
  match kind {
    :comment => :comment
    :title(_) | :heading(_) | :subheading => :heading
    :note(_) => :note
    :question(_, _) => :question
    :ask_if(_) => :condition
    :answer(_, _) | :allow(_) => :answer
    :empty | :write_in(_) | :unknown => :plain
  }
}

pub fn line_at(text: Str, caret: Size) -> Size {
  text.first_bytes(caret).bytes.count(byte => byte == '\n')
}

// All of a text up to the end of a line, which is how a caret is placed there.
pub fn text_through(text: Str, line: Size) -> Text {
  lines = text.split('\n').list()
  lines[..min(line + 1, lines.size)].join("\n")
}

// All of `after` up to the end of the last place where it differs from `before`.
pub fn text_through_change(before: Str, after: Str) -> Text {
  shorter = min(before.size, after.size)
  var head = 0, tail = 0
  while head < shorter and before[head] == after[head] { head += 1 }
  while head + tail < shorter and before[before.size - 1 - tail] == after[after.size - 1 - tail] {
    tail += 1
  }

  after.first_bytes(after.size - tail)
}

expect text_through_change("1 Yes\n2 No", "1 Yes, é\n2 No") == "1 Yes, é"
expect text_through_change("1 Yes, é\n2 No", "1 Yes\n2 No") == "1 Yes"

test "the listing has every character, so that it lines up with the field above it" (rest: Text) {
  text = "a: {rest}\n  Ask if {rest}\n\n 1. {rest}\n{rest}\n2 //{rest}\n{rest}\u{a0}// é"
  expect listing(text).map(line => line.start + line.rest + line.comment).join("\n") == text
}

test "a line's name, code or keyword is picked out, whatever spaces come before it or in it" {
  space = each(" ", "\u{a0}", "\u{202f}", "\u{3000}")
  for (start, rest) in [
    ("eŋŋoma :", " é: A?"), ("Ask if", " a = 1"), ("01", ". é"), ("allow", " 1-5"),
  ] {
    parts = ["\t {start}", "{rest}", " // ask if"].map(part => part.replace(" ", space))
    listed = listing(parts.join(""))[0]
    expect [listed.start, listed.rest, listed.comment] == parts
  }
}
