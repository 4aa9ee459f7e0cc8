// A plan is a questionnaire as its author has it in mind. This says who a plan asks, from the
// README alone. It shares no code with the page, so that one slip can't be in both.
import random

// A single code is a span whose ends are the same.
pub data Span { low: Int, high: Int }

pub table Sign | typed: Str {
  below        | "<"
  at_most      | "<="
  above        | ">"
  at_least     | ">="
}

pub type Rule =
  | one_of(name: Text, spans: List<Span>)
  | other_than(name: Text, spans: List<Span>)
  | compared(name: Text, sign: Sign, limit: Int)
  | asked(Text)
  | skipped(Text)
  | negation(Rule)
  | all_of(List<Rule>)
  | any_of(List<Rule>)

// An answer that's written in has no digits, and may be a number. `words` is the label without its
// blanks.
pub data Choice { digits: Text, words: Text, number: Int? = none }

pub fn Choice.value(self) -> Int? { @number else @digits.to_int() }

// What a typed line is there for, so that a test can find it without reading it.
pub type Role = comment | opening | ask_if | note | code(Choice) | write_in | other

// It's typed as `lead + words + ending + comment`. Only a condition has a lead, its "ask if".
pub data TypedLine {
  role: Role = :other,
  lead: Text = "",
  words: Text,
  ending: Text = "",
  comment: Text = "",
}

pub fn ask_if_line(words: Str, lead: Str = "ask if ") -> TypedLine {
  TypedLine { role: :ask_if, lead, words }
}

// A question, or a heading if it has no choices. A wide range of numbers only has choices for its
// `landmarks`, which rules may name, and the numbers next to them. `endings` has the choices that
// end the interview.
pub data Part {
  name: Text,
  wording: Text,
  rule: Rule?,
  choices: List<Choice>,
  lines: List<TypedLine>,
  landmarks: List<Int> = [],
  endings: List<Choice> = [],
}

pub fn Part.is_heading(self) -> Bool { @choices.is_empty() }

// The position of a part's first line that has this role.
pub fn Part.find(self, role: Role) -> Size? { @lines.find_where(line => line.role == role) }

// The position of the line with its wording, which may have a comment above it.
pub fn Part.opening(self) -> Size { @find(:opening) else panic("every part has one") }

pub fn Part.typed_rule(self) -> Text? { @find(:ask_if).map(at => @lines[at].words) }

// Types a rule in place of a part's own, or just under its wording if it has none.
pub fn Part.retype_rule(edit self, words: Str) {
  match @find(:ask_if) {
    some(at) => @lines[at].words = words
    none => @lines.insert(@opening() + 1, ask_if_line(words, lead: "  ask if "))
  }
}

// Each of the gaps is the line breaks that follow a place in the text.
pub data Plan { cover: Text, parts: List<Part>, gaps: List<Text> }

pub fn Plan.text(self) -> Text {
  var text = copy @cover
  for at, part in @parts {
    text.add(part.lines.map(it => it.lead + it.words + it.ending + it.comment).join("\n"))
    text.add(@gaps[at])
  }

  text
}

// The line of the text at which a part begins, counted from 0.
pub fn Plan.first_line_of(self, at: Size) -> Int {
  @cover.count("\n") + @parts[..at].sum(it => it.lines.size - 1) + @gaps[..at].join("").count("\n")
}

pub fn Plan.with_part(self, at: Size, part: Part) -> Plan {
  var changed = copy self
  changed.parts[at] = part
  changed
}

// The same plan, with one more line in a part.
pub fn Plan.with_line(self, at: Size, place: Size, line: TypedLine) -> Plan {
  var changed = copy self
  changed.parts[at].lines.insert(place, line)
  changed
}

// The same plan, in which a part's rule isn't typed.
pub fn Plan.without_ask_if(self, at: Size) -> Plan {
  var changed = copy self
  changed.parts[at].lines.retain(line => line.role != :ask_if)
  changed
}

pub fn Plan.questions(self) -> List<Part> { @questions_above(@parts.size) }

pub fn Plan.questions_above(self, at: Size) -> List<Part> {
  @parts[..at].filter(part => not part.is_heading())
}

// The questions that were asked, in order and by their names, with the answer to each.
pub type Interview = Map<Text, Choice>

fn Rule.is_met(self, so_far: Interview) -> Bool {
  match self {
    :one_of(name, spans) => so_far.get(name) is some(given) and is_among(given, spans)
    :other_than(name, spans) => so_far.get(name) is some(given) and not is_among(given, spans)
    :compared(name, sign, limit) => so_far.get(name)?.number is some(number) and match sign {
      :below => number < limit
      :at_most => number <= limit
      :above => number > limit
      :at_least => number >= limit
    }
    :asked(name) => so_far.has(name)
    :skipped(name) => not so_far.has(name)
    :negation(rule) => not rule.is_met(so_far)
    :all_of(rules) => rules.all(rule => rule.is_met(so_far))
    :any_of(rules) => rules.any(rule => rule.is_met(so_far))
  }
}

fn is_among(given: Choice, spans: [Span]) -> Bool {
  given.value() is some(value) and spans.any(span => span.low <= value <= span.high)
}

pub fn Part.has_ended(self, so_far: Interview) -> Bool {
  not @endings.is_empty() and so_far.get(@name) is some(given) and @endings.has(given)
}

// A question is for those who meet both its own rule and that of the heading above it, unless an
// answer above it has ended their interview.
pub fn Part.is_for(self, above: [Part], so_far: Interview) -> Bool {
  if above.any(part => part.has_ended(so_far)) { return false }
  if @rule is some(rule) and not rule.is_met(so_far) { return false }
  heading = above.last_where(part => part.is_heading()) else return true
  @is_heading() or heading.is_for([], so_far)
}

fn Plan.asks(self, at: Size, so_far: Interview) -> Bool {
  not @parts[at].is_heading() and @parts[at].is_for(@parts[..at], so_far)
}

pub fn Plan.every_interview(self) -> List<Interview> {
  var interviews: List<Interview> = [Interview()]
  for at, part in @parts {
    var longer = List<Interview>()
    for so_far in take interviews {
      if not @asks(at, so_far) {
        longer.push(so_far)
        continue
      }

      for choice in part.choices {
        var answered = copy so_far
        answered[part.name] = choice
        longer.push(answered)
      }
    }

    interviews = longer
  }

  interviews
}

pub fn Plan.random_interview(self, seed: Int) -> Interview {
  var rng = random.new(seed), so_far = Interview()
  for at, part in @parts {
    if @asks(at, so_far) {
      so_far[part.name] = part.choices[rng.below(part.choices.size)]
    }
  }

  so_far
}

pub fn Rule.relies_on(self) -> List<Text> {
  match self {
    :one_of(name, _) | :other_than(name, _) | :compared(name, _, _) => [name]
    :asked(name) | :skipped(name) => [name]
    :negation(rule) => rule.relies_on()
    :all_of(rules) | :any_of(rules) => rules.flat_map(rule => rule.relies_on())
  }
}

// The name of each part that relies on a question that isn't above it, with that question's.
pub fn Plan.out_of_order(self) -> List<(Text, Text)> {
  var above = Set<Text>(), found = List<(Text, Text)>()
  for part in @parts {
    for needed in part.rule?.relies_on() else [] {
      if not above.has(needed) { found.push((part.name, needed)) }
    }

    if not part.is_heading() { above.add(part.name) }
  }

  found
}
