// What one line of the author's text is. Each line can be told by itself.

// Its words have ordinary spaces, and leave out any comment or "-> end".
pub type Kind =
  | empty
  | comment
  | title(Text)
  | heading(Text)
  | subheading
  | note(Text)
  | question(name: Text, wording: Text)
  | ask_if(Text)
  | answer(digits: Text, label: Text)
  | write_in(Text)
  | allow(Text)
  | unknown

// `start`, `rest` and `comment` make up the line just as it was typed.
pub data Line {
  kind: Kind,
  has_ending: Bool,  // Whether it ends with "-> end", which only a code may.
  start: Str,        // As far as the end of its name, code or keyword, if it has one.
  rest: Str,
  comment: Str,   // From the space before "//".
  padding: Text,  // The spaces that `rest` ends with, as ordinary ones.
}

const digits = ascii_set("0123456789")

// Names may have letters from any alphabet, such as Luganda's ŋ. So all that comes from À on is
// taken for a letter, except the blocks that hold dashes, curly quotes, arrows and signs such as ≠.
// Those have to end a name, as in `age≥18`.
pub fn is_name_letter(letter: Char) -> Bool {
  letter is 'a'..='z' | 'A'..='Z' | '0'..='9' | '_'
    or (letter >= 'À' and letter is not '\u{2000}'..='\u{2bff}')
}

// A line is read from a copy that has only ordinary spaces, so nothing else has to know of the
// others. They differ in their bytes, so what was typed is cut by counting the copy's characters.
pub fn read_line(typed: Str) -> Line {
  plain = with_plain_spaces(typed)
  body = before_comment(plain)
  words = body.trim()
  bare = without_endings(words)
  kind: Kind = if plain.trim_start().starts_with("//") {
    :comment
  } else if words.is_empty() {
    :empty
  } else {
    read_kind(bare)
  }

  typed_body = if body.size == plain.size { typed } else { typed.first_chars(body.char_count()) }
  start = typed_body.first_chars(start_length(body, kind))
  Line {
    kind,
    has_ending: kind is not :comment and bare.size < words.size,
    start,
    rest: typed_body[start.size..],
    comment: typed[typed_body.size..],
    padding: body[body.trim_end().size..],
  }
}

// Text that's pasted from a word processor often has spaces that only look like ordinary ones.
fn is_other_space(letter: Char) -> Bool {
  letter is '\u{a0}' | '\u{1680}' | '\u{2000}'..='\u{200a}' | '\u{202f}' | '\u{205f}' | '\u{3000}'
}

fn with_plain_spaces(typed: Str) -> Text {
  if not typed.chars.any(is_other_space) { return typed }
  var plain = ""
  for letter in typed.chars {
    plain.push_char(if is_other_space(letter) { ' ' } else { letter })
  }

  plain
}

// A comment needs a space before it, so that a web address isn't taken for one.
fn before_comment(text: Str) -> Str {
  if text.contains("//") { text.cut_text(" //").0.cut_text("\t//").0 } else { text }
}

// An ending that's typed twice mustn't be printed once.
fn without_endings(words: Str) -> Str {
  var bare = words
  while before_ending(bare) is some(rest) {
    decreases bare.size

    bare = rest
  }

  bare
}

fn before_ending(text: Str) -> Str? {
  if text.size < 3 or not text.bytes[text.size - 3..].equals_no_case_ascii("end") { return none }
  arrowed = text.first_bytes(text.size - 3).trim_end()
  (try (arrowed.strip_suffix("->") else arrowed.strip_suffix("→"))).trim_end()
}

fn read_kind(text: Str) -> Kind {
  if text.starts_with("###") { return :subheading }
  if text.strip_prefix("##") is some(rest) { return :heading(rest.trim()) }
  if text.strip_prefix("#") is some(rest) { return :title(rest.trim()) }
  if text.strip_prefix(">") is some(rest) { return :note(rest.trim()) }
  if text.lower_ascii().starts_with("ask if") { return :ask_if(text["ask if".size..].trim()) }
  if read_answer(text) is some(answer) { return answer }
  if read_question(text) is some(question) { return question }
  if text.contains("___") or text.contains("[_") { return :write_in(text) }
  is_allow = text.words().list().first() is some(word) and word.equals_no_case_ascii("allow")
  if is_allow { :allow(text.words().list()[1..].join(" ")) } else { :unknown }
}

fn read_answer(text: Str) -> Kind? {
  first_word = try text.words().list().first()
  length = text.bytes.skip(0, digits)
  if length == 0 or text[length..first_word.size] is not "" | "." | ")" | ":" { return none }
  :answer(text[..length], text[first_word.size..].trim())
}

fn read_question(text: Str) -> Kind? {
  (before, some(after)) = text.cut(':') else return none
  (name, wording) = (before.trim(), after.trim())
  if name.is_empty() or digits.has(name[0]) or not name.chars.all(is_name_letter) { return none }

  // "Village: ___" is a blank to fill in, though it begins as a question does.
  if wording.starts_with("___") or wording.starts_with("[_") { return none }
  :question(name, wording)
}

// How many characters there are up to the end of a line's name, code or keyword.
fn start_length(text: Str, kind: Kind) -> Int {
  indent = text.size - text.trim_start().size
  match kind {
    :question(_, _) => text.cut(':').0.char_count() + 1
    :ask_if(_) => indent + "ask if".size
    :answer(code, _) => indent + code.size
    :allow(_) => indent + "allow".size
    else => 0
  }
}
