// Makes up plans that have all that a real form has, and types them in the ways that people do.
import random { Rng }
import ./plans { Choice, Interview, Part, Plan, Rule, Sign, Span, TypedLine, ask_if_line }

// Some of these are words of a condition, or begin with one.
const names: List<Text> = [
  "nets", "Source", "eŋŋoma", "under_5", "asked", "skipped", "ask", "if", "origin", "notes",
  "andro",
]

// The empty list is for a question that's written in.
const code_lists: List<List<Text>> = [
  [], ["1", "2"], ["1", "2"], ["1", "0"], ["1", "2", "8"], ["3", "1", "2"], ["7"],
  ["01", "02", "96"], ["00", "10", "1", "11"], ["01", "02", "03", "11", "96", "98"],
  ["0", "1", "2", "3", "4", "5"],
]

// Each is as it's typed, and then without its blanks. Some could be taken for a list of codes.
const labels: List<(Text, Text)> = [
  ("Yes", "Yes"), ("", ""), ("Don’t know", "Don’t know"), ("2 or 3 times", "2 or 3 times"),
  ("Well (open), 1", "Well (open), 1"), ("Other: ___", "Other:"), ("[__] days ago", "days ago"),
]

const covers: List<Text> = ["", "# Nets\n", "// Draft 2\n# Nets\nVillage: ___\n> Greet them.\n\n"]

const write_ins: List<(Text, Text)> = [("", ""), ("[_] litres", "litres"), ("Who: ___", "Who:")]

// `words` are those beside the boxes, the landmarks go from one end of the range to the other, and
// the codes are those that may follow.
data Number {
  boxes: Text,
  allow: Text? = none,
  words: Text,
  landmarks: List<Int>,
  codes: List<Text> = [],
}

const numbers: List<Number> = [
  Number { boxes: "  [_] nets", words: "nets", landmarks: [0, 1, 9], codes: ["10", "98"] },
  Number {
    boxes: "  [__] years",
    allow: "  allow 12-95",
    words: "years",
    landmarks: [12, 17, 18, 95],
    codes: ["98", "96"],
  },
  Number {
    boxes: "  Floor [__]",
    allow: "  Allow 01 – 3",
    words: "Floor",
    landmarks: [1, 2, 3],
    codes: ["04", "9", "7"],
  },
  Number {
    boxes: "  [_________] shillings",
    words: "shillings",
    landmarks: [0, 5000, 999_999_999],
  },
]

// `comma` is the most tightly that this author types one. A list of numbers needs a space after it.
type Author { rng: Rng, comma: Text = "," }

pub fn random_plan(seed: Int, questions: Size, has_numbers: Bool = false) -> Plan {
  var author = Author { rng: random.new(seed), comma: if has_numbers { ", " } else { "," } }
  var parts = List<Part>(), earlier = List<Part>()
  first_names = author.rng.sample(names, names.size)

  // Half of a long form would be for nobody, so a part is seldom kept unless it's for one of these.
  var respondents = List.filled(20, Interview())
  loop {
    // A section may be empty, and may come first or last.
    is_heading = author.rng.below(if questions > 20 { 10 } else { 5 }) == 0
    if not is_heading and earlier.size == questions { break }
    name = first_names.get(earlier.size) else "q{earlier.size}"
    part = if is_heading {
      author.heading(earlier)
    } else if has_numbers and author.rng.below(2) == 0 {
      author.number_question(name, earlier)
    } else {
      author.question(name, earlier)
    }

    is_for_someone = respondents.any(so_far => part.is_for(parts, so_far))
    if not is_for_someone and author.rng.below(5) > 0 { continue }
    if not is_heading {
      earlier.push(part)
      for edit so_far in respondents {
        if part.is_for(parts, so_far) { so_far[part.name] = pick(edit author.rng, part.choices) }
      }
    }

    parts.push(part)
  }

  cover = pick(edit author.rng, covers)
  var gaps = parts.map(_ => Text(pick(edit author.rng, ["\n", "\n\n", "\n \n\n"])))
  if author.rng.below(2) == 0 { gaps[gaps.size - 1] = "" }
  Plan { cover, parts, gaps }
}

// The questions q0, q1 and so on, which have these rules, and the codes from 1 to `codes`.
pub fn plain_plan(rules: [Rule?], codes: Size) -> Plan {
  var author = Author { rng: random.new(0) }, parts = List<Part>()
  choices = List.filled_by(codes, i => Choice { digits: "{i + 1}", words: "" })
  for at, rule in rules {
    (name, wording) = ("q{at}", "And {at}?")
    var lines = author.opening_and_rule("{name}: {wording}", rule)
    for choice in choices {
      lines.push(TypedLine { role: :code(choice), words: choice.digits })
    }

    parts.push(Part { name, wording, rule, choices, lines })
  }

  Plan { cover: "", parts, gaps: List.filled(parts.size, "\n") }
}

const typed_endings: List<Text> = [" -> end", "->end", " → END", "\t→End ", "\u{a0}->\u{a0}end"]

// The same plan, in which about one code in `one_in` ends the interview.
pub fn with_endings(plan: Plan, seed: Int, one_in: Int = 4) -> Plan {
  var rng = random.new(seed), ended = copy plan
  for edit part in ended.parts {
    for edit line in part.lines {
      :code(choice) = copy line.role else continue
      if rng.below(one_in) > 0 { continue }
      line.ending = pick(edit rng, typed_endings)
      part.endings.push(choice)
    }
  }

  ended
}

// A plan's text with no endings, and a condition on each later question in their place.
pub fn spelled_out(plan: Plan) -> Text {
  var spelled = copy plan, going_on = List<Text>()
  for edit part in spelled.parts {
    if part.is_heading() { continue }
    for edit line in part.lines { line.ending = "" }
    if not going_on.is_empty() {
      own = part.typed_rule().map(words => "({words}) and ") else ""
      part.retype_rule(own + going_on.join(" and "))
    }

    for choice in part.endings { going_on.push("not {part.name} = {choice.digits}") }
  }

  spelled.text()
}

// Each of these would mean something if it were read.
const remarks: List<Text> = [
  "", " check", " or nets = 2", "age: How old?", " [__] ___", "/ eŋŋoma // twice", " ASK IF (",
]

// The same plan, with a comment at the end of most of its lines.
pub fn with_end_comments(plan: Plan, seed: Int) -> Plan {
  var rng = random.new(seed), commented = copy plan
  commented.cover = plan.cover.split('\n')
    .list()
    .map(line => if line.is_blank() { Text(line) } else { "{line}{sometimes_a_comment(edit rng)}" })
    .join("\n")
  for edit part in commented.parts {
    for edit line in part.lines { line.comment = sometimes_a_comment(edit rng) }
  }

  commented
}

fn sometimes_a_comment(edit rng: Rng) -> Text {
  if rng.below(4) == 0 { return "" }
  "{pick(edit rng, [" ", "\t", "   ", "\u{a0}"])}//{pick(edit rng, remarks)}"
}

// The characters that count as an ordinary space.
pub const other_spaces: List<Text> = [
  "\u{a0}", "\u{1680}", "\u{2000}", "\u{2001}", "\u{2002}", "\u{2003}", "\u{2004}", "\u{2005}",
  "\u{2006}", "\u{2007}", "\u{2008}", "\u{2009}", "\u{200a}", "\u{202f}", "\u{205f}", "\u{3000}",
]

// The same text, in which each space is of any kind.
pub fn with_mixed_spaces(text: Str, seed: Int) -> Text {
  var rng = random.new(seed), mixed = ""
  for letter in text.chars {
    mixed.add(
      if letter == ' ' and rng.below(4) > 0 { pick(edit rng, other_spaces) } else { "{letter}" }
    )
  }

  mixed
}

pub fn without_other_spaces(text: Str) -> Text {
  var plain = Text(text)
  for space in other_spaces { plain = plain.replace(space, " ") }
  plain
}

pub fn gave(question: Size, code: Int) -> Rule {
  :one_of("q{question}", [Span { low: code, high: code }])
}

fn pick<T: Copy>(edit rng: Rng, options: [T]) -> T { options[rng.below(options.size)] }

fn Author.heading(edit self, earlier: [Part]) -> Part {
  title = pick(edit @rng, ["Water", "Nets: use", "Child health"])
  rule = sometimes_a_rule(edit @rng, earlier)
  lines = @opening_and_rule("## {title}", rule)
  Part { name: title, wording: title, rule, choices: [], lines: with_comment(edit @rng, lines) }
}

fn Author.question(edit self, name: Str, earlier: [Part]) -> Part {
  wording = "What about {name}: 1 or 2?"
  var lines = @opening_and_rule("{name}: {wording}", none), choices = List<Choice>()
  if @rng.below(4) == 0 {
    lines.push(TypedLine { role: :note, words: "  > Probe about {name}." })
  }

  first_answer = lines.size
  for digits in pick(edit @rng, code_lists) {
    (label, words) = pick(edit @rng, labels)
    (choice, stop) = (Choice { digits, words }, pick(edit @rng, ["", "", ".", ")", ":"]))
    lines.push(TypedLine { role: :code(choice), words: "  {digits}{stop} {label}" })
    choices.push(choice)
  }

  if choices.is_empty() {
    (blank, words) = pick(edit @rng, write_ins)
    if blank != "" {
      lines.push(TypedLine { role: :write_in, words: "  {blank}" })
    }

    choices = if blank.has('[') {
      List.filled_by(10, number => Choice { digits: "", words, number })
    } else {
      [Choice { digits: "", words }]
    }
  }

  rule = sometimes_a_rule(edit @rng, earlier)
  if rule is some(it) {
    lines.insert(pick(edit @rng, [1, first_answer]), @ask_if(it))
  }

  Part { name, wording, rule, choices, lines: with_comment(edit @rng, lines) }
}

fn Author.number_question(edit self, name: Str, earlier: [Part]) -> Part {
  (wording, rule) = ("How much {name}?", sometimes_a_rule(edit @rng, earlier))
  var lines = @opening_and_rule("{name}: {wording}", rule)
  Number { boxes, allow, words, landmarks, codes } = pick(edit @rng, numbers)
  lines.push(TypedLine { role: :write_in, words: boxes })
  if allow is some(it) { lines.push(TypedLine { words: it }) }

  var choices = landmarks
    .flat_map(it => [it - 1, it, it + 1])
    .filter(it => landmarks[0] <= it <= landmarks[landmarks.size - 1])
    .sorted()
    .map(number => Choice { digits: "", words, number })
  choices.dedup()
  for digits in codes[..@rng.below(codes.size + 1)] {
    choice = Choice { digits, words: "Unsure" }
    lines.push(TypedLine { role: :code(choice), words: "  {digits} Unsure" })
    choices.push(choice)
  }

  Part { name, wording, rule, choices, lines: with_comment(edit @rng, lines), landmarks }
}

fn Author.opening_and_rule(edit self, opening: Str, rule: Rule?) -> List<TypedLine> {
  var lines: List<TypedLine> = [TypedLine { role: :opening, words: opening }]
  if rule is some(it) { lines.push(@ask_if(it)) }
  lines
}

// Sometimes adds a comment, just above or just below the first line.
fn with_comment(edit rng: Rng, take lines: List<TypedLine>) -> List<TypedLine> {
  if rng.below(4) == 0 {
    place = rng.below(min(lines.size, 2))
    lines.insert(place, TypedLine { role: :comment, words: "// See {rng.below(999)}" })
  }

  lines
}

fn sometimes_a_rule(edit rng: Rng, earlier: [Part]) -> Rule? {
  if earlier.is_empty() or rng.below(5) < 2 { return none }
  random_rule(edit rng, earlier, rng.below(4))
}

fn random_rule(edit rng: Rng, earlier: [Part], depth: Int) -> Rule {
  kind = if depth == 0 { 3 } else { rng.below(5) }
  if kind == 0 { return :negation(random_rule(edit rng, earlier, depth - 1)) }
  if kind <= 2 {
    rules = List.filled_by(2 + rng.below(2), _ => random_rule(edit rng, earlier, depth - 1))
    return if kind == 1 { :all_of(rules) } else { :any_of(rules) }
  }

  // Most conditions are about a question just above.
  how_far_back = min(earlier.size, pick(edit rng, [1, 4, earlier.size]))
  question = earlier[earlier.size - 1 - rng.below(how_far_back)]
  if not question.landmarks.is_empty() and rng.below(8) > 0 {
    return random_number_rule(edit rng, question)
  }

  if question.choices[0].digits == "" or rng.below(8) == 0 {
    return if rng.below(3) == 0 { :skipped(question.name) } else { :asked(question.name) }
  }

  spans = random_spans(edit rng, question.choices.filter_map(choice => choice.value()))
  if rng.below(5) < 2 { :other_than(question.name, spans) } else { :one_of(question.name, spans) }
}

fn random_number_rule(edit rng: Rng, question: Part) -> Rule {
  if rng.below(2) == 0 {
    return :compared(question.name, pick(edit rng, Sign.all), pick(edit rng, question.landmarks))
  }

  var spans = random_spans(edit rng, question.landmarks)
  codes = question.choices.filter_map(choice => choice.digits.to_int())
  if not codes.is_empty() and rng.below(2) == 0 {
    spans.truncate(rng.below(3))
    spans.append(random_spans(edit rng, codes))
  }

  if rng.below(5) < 2 { :other_than(question.name, spans) } else { :one_of(question.name, spans) }
}

fn random_spans(edit rng: Rng, codes: [Int]) -> List<Span> {
  List.filled_by(if codes.size > 2 { 1 + rng.below(2) } else { 1 }, _ => {
    ends = rng.sample(codes, if codes.size > 2 { 1 + rng.below(2) } else { 1 }).sorted()
    Span { low: ends[0], high: ends[ends.size - 1] }
  })
}

fn Author.ask_if(edit self, rule: Rule) -> TypedLine {
  lead = pick(edit @rng, ["  ask if ", "Ask if ", "\u{a0}\task if "])
  ask_if_line(@typed_rule(rule, 0), lead: lead)
}

// A rule needs brackets if it binds less tightly than what it's in. It seldom gets them otherwise.
fn Author.typed_rule(edit self, rule: Rule, outer_binding: Int) -> Text {
  (binding, text) = match rule {
    :any_of(rules) =>
      (1, rules.map(it => @typed_rule(it, 1)).join(pick(edit @rng, [" or ", " OR "])))
    :all_of(rules) =>
      (2, rules.map(it => @typed_rule(it, 2)).join(pick(edit @rng, [" and ", " And "])))
    :negation(inner) => (3, "not {@typed_rule(inner, 3)}")
    :compared(name, sign, limit) => {
      space = pick(edit @rng, [" ", ""])
      (3, "{name}{space}{sign.typed}{space}{limit}")
    }
    :asked(name) => (3, "{name} asked")
    :skipped(name) => (3, "{name.upper_ascii()} skipped")
    :one_of(name, spans) =>
      (3, "{name}{pick(edit @rng, [" = ", "=", " == "])}{@typed_spans(spans)}")
    :other_than(name, spans) =>
      (3, "{name}{pick(edit @rng, [" != ", "<>", " ≠ "])}{@typed_spans(spans)}")
  }

  if binding < outer_binding or @rng.below(10) == 0 { "({text})" } else { text }
}

fn Author.typed_spans(edit self, spans: [Span]) -> Text {
  typed = spans.map(span => {
    low = span.low.zero_pad(1 + @rng.below(2))
    if span.low == span.high { low } else { "{low}{pick(edit @rng, ["-", " – "])}{span.high}" }
  })

  separators: List<Text> = [", ", @comma, " or "]
  typed.join(pick(edit @rng, separators))
}
