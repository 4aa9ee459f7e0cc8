// Makes up plans that have all that a real form has, and types them in the ways that people do.
import random { Rng }
import ./plans { Choice, Interview, Part, Plan, Rule, Sign, Span }

// Some of these are words of a condition, or begin with one.
const names: List<Text> = [
  "nets", "Source", "eŋŋoma", "under_5", "asked", "skipped", "ask", "if", "origin", "notes",
  "andro",
]

// The empty list is for a question that's written in.
const code_lists: List<List<Text>> = [
  [], ["1", "2"], ["1", "2"], ["1", "0"], ["1", "2", "8"], ["3", "1", "2"], ["7"],
  ["01", "02", "96"], ["00", "10", "1", "11"], ["01", "02", "03", "11", "96", "98"],
  ["0", "1", "2", "3", "4", "5"],
]

// Each is as it's typed, and then without its blanks. Some could be taken for a list of codes.
const labels: List<(Text, Text)> = [
  ("Yes", "Yes"), ("", ""), ("Don’t know", "Don’t know"), ("2 or 3 times", "2 or 3 times"),
  ("Well (open), 1", "Well (open), 1"), ("Other: ___", "Other:"), ("[__] days ago", "days ago"),
]

const write_ins: List<(Text, Text)> = [("", ""), ("[_] litres", "litres"), ("Who: ___", "Who:")]

// A number's lines, its landmarks from one end of its range to the other, and codes that may
// follow.
const numbers: List<(Text, List<Int>, List<Text>)> = [
  ("  [_] nets", [0, 1, 9], ["10", "98"]),
  ("  [__] years\n  allow 12-95", [12, 17, 18, 95], ["98", "96"]),
  ("  Floor [__]\n  Allow 01 – 3", [1, 2, 3], ["04", "9", "7"]),
  ("  [_________] shillings", [0, 5000, 999_999_999], []),
]

pub fn random_plan(seed: Int, questions: Size, has_numbers: Bool = false) -> Plan {
  var rng = random.new(seed), parts = List<Part>(), earlier = List<Part>()
  first_names = rng.sample(names, names.size)

  // Half of a long form would be for nobody, so a part is seldom kept unless it's for one of these.
  var respondents = List.filled(20, Interview())
  loop {
    // A section may be empty, and may come first or last.
    is_heading = rng.below(if questions > 20 { 10 } else { 5 }) == 0
    if not is_heading and earlier.size == questions { break }
    name = first_names.get(earlier.size) else "q{earlier.size}"
    part = if is_heading {
      random_heading(edit rng, earlier)
    } else if has_numbers and rng.below(2) == 0 {
      random_number_question(edit rng, name, earlier)
    } else {
      random_question(edit rng, name, earlier)
    }

    if not respondents.any(so_far => part.is_for(parts, so_far)) and rng.below(5) > 0 { continue }
    if not is_heading {
      earlier.push(part)
      for edit so_far in respondents {
        if part.is_for(parts, so_far) { so_far[part.name] = pick(edit rng, part.choices) }
      }
    }

    // A list of numbers needs a space after each comma.
    parts.push(
      if has_numbers {
        Part { ..part, typed: part.typed.replace(", ", ",").replace(",", ", ") }
      } else {
        part
      }
    )
  }

  cover = pick(edit rng, ["", "# Nets\n", "// Draft 2\n# Nets\nVillage: ___\n> Greet them.\n\n"])
  var gaps = parts.map(_ => Text(pick(edit rng, ["\n", "\n\n", "\n \n\n"])))
  if rng.below(2) == 0 { gaps[gaps.size - 1] = "" }
  Plan { cover, parts, gaps }
}

// The questions q0, q1 and so on, which have these rules, and the codes from 1 to `codes`.
pub fn plain_plan(rules: [Rule?], codes: Size) -> Plan {
  var rng = random.new(0), parts = List<Part>()
  choices = List.filled_by(codes, i => Choice { digits: "{i + 1}", words: "" })
  for at, rule in rules {
    var lines = choices.map(choice => choice.digits)
    if rule is some(it) { lines.insert(0, typed_ask_if(edit rng, it)) }
    typed = "q{at}: And {at}?\n{lines.join("\n")}"
    parts.push(Part { name: "q{at}", wording: "And {at}?", rule, choices, typed })
  }

  Plan { cover: "", parts, gaps: List.filled(parts.size, "\n") }
}

const typed_endings: List<Text> = [" -> end", "->end", " → END", "\t→End ", "\u{a0}->\u{a0}end"]

// The same plan, in which about one code in `one_in` ends the interview.
pub fn with_endings(plan: Plan, seed: Int, one_in: Int = 4) -> Plan {
  var rng = random.new(seed), ended = copy plan
  for edit part in ended.parts {
    var lines = part.typed.lines().map(line => Text(line))
    for edit line in lines {
      digits = line.trim().bytes[..line.trim().bytes.skip(0, ascii_set("0123456789"))]
      choice =
        part.choices.first_where(it => it.digits != "" and it.digits.bytes == digits) else continue
      if rng.below(one_in) > 0 { continue }
      line.add(pick(edit rng, typed_endings))
      part.endings.push(choice)
    }

    part.typed = lines.join("\n")
  }

  ended
}

// A plan's text with no endings, and a condition on each later question in their place.
pub fn spelled_out(plan: Plan) -> Text {
  var spelled = copy plan, going_on = List<Text>()
  for edit part in spelled.parts {
    if part.is_heading() { continue }
    for ending in typed_endings { part.typed = part.typed.replace(ending, "") }
    if not going_on.is_empty() {
      part.typed = match part.typed.cut_text("sk if ") {
        (above, some(rest)) => {
          (own, below) = rest.cut('\n')
          "{above}sk if ({own}) and {going_on.join(" and ")}{below.map(it => "\n{it}") else ""}"
        }
        _ => part.typed.replace(part.wording, "{part.wording}\nask if {going_on.join(" and ")}")
      }
    }

    for choice in part.endings { going_on.push("not {part.name} = {choice.digits}") }
  }

  spelled.text()
}

// Each of these would mean something if it were read.
const remarks: List<Text> = [
  "", " check", " or nets = 2", "age: How old?", " [__] ___", "/ eŋŋoma // twice", " ASK IF (",
]

// The same plan, with a comment at the end of most of its lines.
pub fn with_end_comments(plan: Plan, seed: Int) -> Plan {
  var rng = random.new(seed), commented = copy plan
  commented.cover = comment_on_lines(edit rng, plan.cover)
  for edit part in commented.parts { part.typed = comment_on_lines(edit rng, part.typed) }
  commented
}

fn comment_on_lines(edit rng: Rng, text: Str) -> Text {
  lines = text.split('\n').list().map(line => {
    if line.is_blank() or rng.below(4) == 0 { return Text(line) }
    "{line}{pick(edit rng, [" ", "\t", "   ", "\u{a0}"])}//{pick(edit rng, remarks)}"
  })

  lines.join("\n")
}

// The characters that the owner wants treated as an ordinary space.
pub const other_spaces: List<Text> = [
  "\u{a0}", "\u{1680}", "\u{2000}", "\u{2001}", "\u{2002}", "\u{2003}", "\u{2004}", "\u{2005}",
  "\u{2006}", "\u{2007}", "\u{2008}", "\u{2009}", "\u{200a}", "\u{202f}", "\u{205f}", "\u{3000}",
]

// The same text, in which each space is of any kind.
pub fn with_mixed_spaces(text: Str, seed: Int) -> Text {
  var rng = random.new(seed), mixed = ""
  for letter in text.chars {
    mixed.add(
      if letter == ' ' and rng.below(4) > 0 { pick(edit rng, other_spaces) } else { "{letter}" }
    )
  }

  mixed
}

pub fn without_other_spaces(text: Str) -> Text {
  var plain = Text(text)
  for space in other_spaces { plain = plain.replace(space, " ") }
  plain
}

pub fn gave(question: Size, code: Int) -> Rule {
  :one_of("q{question}", [Span { low: code, high: code }])
}

fn pick<T: Copy>(edit rng: Rng, options: [T]) -> T { options[rng.below(options.size)] }

fn random_heading(edit rng: Rng, earlier: [Part]) -> Part {
  title = pick(edit rng, ["Water", "Nets: use", "Child health"])
  rule = sometimes_a_rule(edit rng, earlier)
  var lines: List<Text> = ["## {title}"]
  if rule is some(it) { lines.push(typed_ask_if(edit rng, it)) }
  Part { name: title, wording: title, rule, choices: [], typed: with_comment(edit rng, lines) }
}

fn random_question(edit rng: Rng, name: Str, earlier: [Part]) -> Part {
  wording = "What about {name}: 1 or 2?"
  var lines: List<Text> = ["{name}: {wording}"], choices = List<Choice>()
  if rng.below(4) == 0 { lines.push("  > Probe about {name}.") }
  first_answer = lines.size
  for digits in pick(edit rng, code_lists) {
    (label, words) = pick(edit rng, labels)
    lines.push("  {digits}{pick(edit rng, ["", "", ".", ")", ":"])} {label}")
    choices.push(Choice { digits, words })
  }

  if choices.is_empty() {
    (blank, words) = pick(edit rng, write_ins)
    if blank != "" { lines.push("  {blank}") }
    choices = if blank.has('[') {
      List.filled_by(10, number => Choice { digits: "", words, number })
    } else {
      [Choice { digits: "", words }]
    }
  }

  rule = sometimes_a_rule(edit rng, earlier)
  if rule is some(it) {
    lines.insert(pick(edit rng, [1, first_answer]), typed_ask_if(edit rng, it))
  }

  Part { name, wording, rule, choices, typed: with_comment(edit rng, lines) }
}

fn random_number_question(edit rng: Rng, name: Str, earlier: [Part]) -> Part {
  (wording, rule) = ("How much {name}?", sometimes_a_rule(edit rng, earlier))
  var lines: List<Text> = ["{name}: {wording}"]
  if rule is some(it) { lines.push(typed_ask_if(edit rng, it)) }

  (boxes, landmarks, codes) = pick(edit rng, numbers)
  lines.push(boxes)
  words = boxes.words().list().first_where(word => not word.has('[')) else ""
  var choices = landmarks
    .flat_map(it => [it - 1, it, it + 1])
    .filter(it => landmarks[0] <= it <= landmarks[landmarks.size - 1])
    .sorted()
    .map(number => Choice { digits: "", words, number })
  choices.dedup()
  for digits in codes[..rng.below(codes.size + 1)] {
    lines.push("  {digits} Unsure")
    choices.push(Choice { digits, words: "Unsure" })
  }

  Part { name, wording, rule, choices, typed: with_comment(edit rng, lines), landmarks }
}

fn with_comment(edit rng: Rng, take lines: List<Text>) -> Text {
  if rng.below(4) == 0 {
    lines.insert(rng.below(min(lines.size, 2)), "// See {rng.below(999)}")
  }

  lines.join("\n")
}

fn sometimes_a_rule(edit rng: Rng, earlier: [Part]) -> Rule? {
  if earlier.is_empty() or rng.below(5) < 2 { return none }
  random_rule(edit rng, earlier, rng.below(4))
}

fn random_rule(edit rng: Rng, earlier: [Part], depth: Int) -> Rule {
  kind = if depth == 0 { 3 } else { rng.below(5) }
  if kind == 0 { return :negation(random_rule(edit rng, earlier, depth - 1)) }
  if kind <= 2 {
    rules = List.filled_by(2 + rng.below(2), _ => random_rule(edit rng, earlier, depth - 1))
    return if kind == 1 { :all_of(rules) } else { :any_of(rules) }
  }

  // Most conditions are about a question just above.
  how_far_back = min(earlier.size, pick(edit rng, [1, 4, earlier.size]))
  question = earlier[earlier.size - 1 - rng.below(how_far_back)]
  if not question.landmarks.is_empty() and rng.below(8) > 0 {
    return random_number_rule(edit rng, question)
  }

  if question.choices[0].digits == "" or rng.below(8) == 0 {
    return if rng.below(3) == 0 { :skipped(question.name) } else { :asked(question.name) }
  }

  spans = random_spans(edit rng, question.choices.filter_map(choice => choice.value()))
  if rng.below(5) < 2 { :other_than(question.name, spans) } else { :one_of(question.name, spans) }
}

fn random_number_rule(edit rng: Rng, question: Part) -> Rule {
  if rng.below(2) == 0 {
    return :compared(question.name, pick(edit rng, Sign.all), pick(edit rng, question.landmarks))
  }

  var spans = random_spans(edit rng, question.landmarks)
  codes = question.choices.filter_map(choice => choice.digits.to_int())
  if not codes.is_empty() and rng.below(2) == 0 {
    spans.truncate(rng.below(3))
    spans.append(random_spans(edit rng, codes))
  }

  if rng.below(5) < 2 { :other_than(question.name, spans) } else { :one_of(question.name, spans) }
}

fn random_spans(edit rng: Rng, codes: [Int]) -> List<Span> {
  List.filled_by(if codes.size > 2 { 1 + rng.below(2) } else { 1 }, _ => {
    ends = rng.sample(codes, if codes.size > 2 { 1 + rng.below(2) } else { 1 }).sorted()
    Span { low: ends[0], high: ends[ends.size - 1] }
  })
}

fn typed_ask_if(edit rng: Rng, rule: Rule) -> Text {
  "{pick(edit rng, ["  ask if", "Ask if", "\u{a0}\task if"])} {typed_rule(edit rng, rule, 0)}"
}

// A rule needs brackets if it binds less tightly than what it's in. It seldom gets them otherwise.
fn typed_rule(edit rng: Rng, rule: Rule, outer_binding: Int) -> Text {
  (binding, text) = match rule {
    :any_of(rules) =>
      (1, rules.map(it => typed_rule(edit rng, it, 1)).join(pick(edit rng, [" or ", " OR "])))
    :all_of(rules) =>
      (2, rules.map(it => typed_rule(edit rng, it, 2)).join(pick(edit rng, [" and ", " And "])))
    :negation(inner) => (3, "not {typed_rule(edit rng, inner, 3)}")
    :compared(name, sign, limit) => {
      space = pick(edit rng, [" ", ""])
      (3, "{name}{space}{sign.typed}{space}{limit}")
    }
    :asked(name) => (3, "{name} asked")
    :skipped(name) => (3, "{name.upper_ascii()} skipped")
    :one_of(name, spans) =>
      (3, "{name}{pick(edit rng, [" = ", "=", " == "])}{typed_spans(edit rng, spans)}")
    :other_than(name, spans) =>
      (3, "{name}{pick(edit rng, [" != ", "<>", " ≠ "])}{typed_spans(edit rng, spans)}")
  }

  if binding < outer_binding or rng.below(10) == 0 { "({text})" } else { text }
}

fn typed_spans(edit rng: Rng, spans: [Span]) -> Text {
  typed = spans.map(span => {
    low = span.low.zero_pad(1 + rng.below(2))
    if span.low == span.high { low } else { "{low}{pick(edit rng, ["-", " – "])}{span.high}" }
  })

  typed.join(pick(edit rng, [", ", ",", " or "]))
}
