// What one line of the author's text is. Each line can be told by itself.

pub type Line =
  | empty
  | comment
  | title(Text)
  | heading(Text)
  | subheading
  | note(Text)
  | question(name: Text, wording: Text)
  | ask_if(Text)
  | answer(digits: Text, label: Text)
  | write_in(Text)
  | allow(Text)
  | unknown

pub const digits = ascii_set("0123456789")

// Names may have letters from any alphabet, such as Luganda's ŋ.
pub fn is_name_letter(letter: Char) -> Bool {
  letter is 'a'..='z' | 'A'..='Z' | '0'..='9' | '_'
    or (letter >= 'À' and letter is not '\u{2000}'..='\u{2bff}')
}

// Text that's pasted from a word processor often has spaces that only look like ordinary ones.
fn is_other_space(letter: Char) -> Bool {
  letter is '\u{a0}' | '\u{1680}' | '\u{2000}'..='\u{200a}' | '\u{202f}' | '\u{205f}' | '\u{3000}'
}

// Each character keeps its position, though its bytes may not.
pub fn with_plain_spaces(typed: Str) -> Text {
  if not typed.chars.any(is_other_space) { return typed }
  var spaced = ""
  for letter in typed.chars {
    spaced.push_char(if is_other_space(letter) { ' ' } else { letter })
  }

  spaced
}

// A comment needs a space before it, so that a web address isn't taken for one.
pub fn before_comment(typed: Str) -> Str {
  if not typed.contains("//") { return typed }
  typed.first_chars(with_plain_spaces(typed).cut_text(" //").0.cut_text("\t//").0.char_count())
}

// `has_ending` says that the line ends with "-> end", which is left out of `line`.
pub data Marked { line: Line, has_ending: Bool = false }

pub fn read_line(typed: Str) -> Line { read_marked(typed).line }

pub fn read_marked(typed: Str) -> Marked {
  spaced = with_plain_spaces(typed)
  text = before_comment(spaced.trim()).trim()
  if text.is_empty() { return Marked { line: :empty } }
  if text.starts_with("//") { return Marked { line: :comment } }

  // An ending that's typed twice mustn't be printed once.
  var bare = text
  while before_ending(bare) is some(rest) {
    decreases bare.size

    bare = rest
  }

  Marked { line: read_bare(bare), has_ending: bare.size < text.size }
}

fn before_ending(text: Str) -> Str? {
  if text.size < 3 or not text.bytes[text.size - 3..].equals_no_case_ascii("end") { return none }
  arrowed = text.first_bytes(text.size - 3).trim_end()
  (try (arrowed.strip_suffix("->") else arrowed.strip_suffix("→"))).trim_end()
}

fn read_bare(text: Str) -> Line {
  if text.starts_with("###") { return :subheading }
  if text.strip_prefix("##") is some(rest) { return :heading(rest.trim()) }
  if text.strip_prefix("#") is some(rest) { return :title(rest.trim()) }
  if text.strip_prefix(">") is some(rest) { return :note(rest.trim()) }
  if text.lower_ascii().starts_with("ask if") { return :ask_if(text["ask if".size..].trim()) }
  if read_answer(text) is some(answer) { return answer }

  // "Village: ___" is a blank to fill in, though it begins as a question does.
  if read_question(text) is some(question) { return question }
  if text.contains("___") or text.contains("[_") { return :write_in(text) }
  is_allow = text.words().list().first() is some(word) and word.equals_no_case_ascii("allow")
  if is_allow { :allow(text.words().list()[1..].join(" ")) } else { :unknown }
}

fn read_answer(text: Str) -> Line? {
  first_word = try text.words().list().first()
  length = text.bytes.skip(0, digits)
  if length == 0 or text[length..first_word.size] is not "" | "." | ")" | ":" { return none }
  :answer(text[..length], text[first_word.size..].trim())
}

fn read_question(text: Str) -> Line? {
  (before, some(after)) = text.cut(':') else return none
  (name, wording) = (before.trim(), after.trim())
  if name.is_empty() or digits.has(name[0]) or not name.chars.all(is_name_letter) { return none }
  if wording.starts_with("___") or wording.starts_with("[_") { return none }
  :question(name, wording)
}
