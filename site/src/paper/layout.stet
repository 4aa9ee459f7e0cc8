// Lays a questionnaire out as the numbered lines of a paper form.
import ./wording { Clause, clauses, numbers_in_words }
import ../rules/form { Check, Form, Stop }
import ../rules/span { Span }
import ../rules/survey { Question }
import ../text/draft { Answer, Boxes, WriteIn, written_in }
import ../text/questionnaire { Questionnaire }

pub type Content =
  | heading(Text)
  | question(Text)
  | note(Text)
  | boxes(at: Size, boxes: Boxes, has_runs: Bool)
  | run(at: Size, numbers: Span, text: Text)
  | answer(at: Size, answer: Answer)
  | write_in(at: Size, write_in: WriteIn)
  | check
  | clause(Clause)
  | outcome(at: Size, is_yes: Bool)
  | end

// One line of the form, with the go-to instruction that's printed at its end.
pub data Strip { content: Content, skip: Stop? = none }

// Whether this is the line that has a question's or a check box's number.
pub fn Strip.is_numbered(self) -> Bool { @content is :question(_) | :check }

// Whether this line is the one that says where to go after a code, a number or a write-in.
pub spec fn Strip.is_way_on_from(self, value: Int) -> Bool {
  match @content {
    :answer(_, answer) => answer.code == value
    :write_in(_, _) => value == written_in
    :boxes(_, boxes, has_runs) => not has_runs and boxes.range.has(value)
    :run(_, numbers, _) => numbers.has(value)
    else => false
  }
}

// The lines of a question or a check box, with any heading above it. They're kept on one page.
pub data Block { stop: Stop, strips: List<Strip> }

// A check box takes its number from the question above it, so it can be found by leafing forward.
pub fn number(stop: Stop) -> Text {
  match stop {
    :question(at) => "{at + 1}"
    :check(at) => "{at}a"
    :end => "End"
  }
}

pub fn instruction(skip: Stop) -> Text {
  if skip is :end { "End interview" } else { "Go to {number(skip)}" }
}

pub fn lay_out(questionnaire: Questionnaire) -> List<Block> {
  spec form = questionnaire.form
  claim terminates
  claim never panics except ["deep recursion"]
  claim is_layout_of(form, result)

  var blocks = List<Block>()
  for at in 0..questionnaire.form.rows.size + 1 {
    invariant every stop: Stop {
      has_block(blocks, stop) == (is_on(form, stop) and form.position(stop) < at)
    }

    invariant are_in_order(form, blocks)
    invariant every block in blocks { is_faithful(form, block) and form.position(block.stop) < at }

    var here = blocks_at(questionnaire, at)
    sections = questionnaire.draft.sections.filter(section => section.start == at)
    headings = sections.map(section => Strip { content: :heading(section.title) })
    here[0].strips = headings + (copy here[0].strips)
    blocks.append(here)
  }

  blocks
}

fn blocks_at(questionnaire: Questionnaire, at: Size) -> List<Block> {
  spec form = questionnaire.form
  require at <= questionnaire.form.rows.size
  claim every stop: Stop {
    has_block(result, stop) == (is_on(form, stop) and form.position(stop) == at)
  }

  claim are_in_order(form, result) and not result.is_empty()
  claim every block in result { is_faithful(form, block) and form.position(block.stop) == at }

  row = questionnaire.form.rows.get(at)
    else return [Block { stop: :end, strips: [Strip { content: :end }] }]
  question = question_block(questionnaire, at)
  if row.check is some(check) {
    [check_block(questionnaire, at, check), question]
  } else {
    [question]
  }
}

fn question_block(questionnaire: Questionnaire, at: Size) -> Block {
  require at < questionnaire.form.rows.size
  claim result.stop == :question(at) and is_faithful(questionnaire.form, result)

  (entry, form) = (questionnaire.draft.entries[at], questionnaire.form)
  var strips: List<Strip> = [Strip { content: :question(entry.wording) }]
  for note in entry.notes { strips.push(Strip { content: :note(note) }) }
  numbers: List<Strip> = if entry.boxes is some(boxes) {
    number_strips(form, at, boxes)
  } else {
    []
  }

  codes = entry.answers.map(answer => Strip {
    content: :answer(at, answer),
    skip: form.printed_skip(at, answer.code),
  })

  strips.extend(numbers)
  strips.extend(codes)
  if entry.write_in is some(write_in) {
    strips.push(Strip { content: :write_in(at, write_in), skip: form.printed_skip(at, written_in) })
  }

  Block { stop: :question(at), strips }
}

fn number_strips(form: Form, at: Size, boxes: Boxes) -> List<Strip> {
  require at < form.rows.size
  claim every strip in result { has_right_skip(form, :question(at), strip) }
  claim are_number_lines(boxes.range, result)

  runs = form.runs(at, boxes.range)
  if runs.size == 1 {
    return [Strip { content: :boxes(at, boxes, false), skip: form.printed_skip(at, runs[0].low) }]
  }

  [Strip { content: :boxes(at, boxes, true) }] + runs.map(run => Strip {
    content: :run(at, run, "If {numbers_in_words(boxes, run)}"),
    skip: form.printed_skip(at, run.low),
  })
}

fn check_block(questionnaire: Questionnaire, at: Size, check: Check) -> Block {
  proved require at < questionnaire.form.rows.size and questionnaire.form.rows[at].check == check
  claim result.stop == :check(at) and is_faithful(questionnaire.form, result)

  var strips: List<Strip> = [Strip { content: :check }]
  for clause in clauses(questionnaire.draft, check.looks_for) {
    strips.push(Strip { content: :clause(clause) })
  }

  strips.push(Strip { content: :outcome(at, true) })
  strips.push(Strip { content: :outcome(at, false), skip: check.otherwise })
  Block { stop: :check(at), strips }
}

// The paper begins where `follow` does.
pub proof fn starts_at_the_top(form: Form, blocks: [Block]) {
  require is_layout_of(form, blocks)
  claim not blocks.is_empty() and blocks[0].stop == form.first_stop()

  prove has_block(blocks, form.first_stop())
}

// An interviewer who carries on down the page comes to the stop that `follow` takes them to.
pub proof fn carries_on(form: Form, blocks: [Block], i: Size) {
  require is_layout_of(form, blocks) and i < blocks.size and blocks[i].stop is not :end
  claim i + 1 < blocks.size and blocks[i + 1].stop == stop_below(form, blocks[i].stop)

  prove has_block(blocks, stop_below(form, blocks[i].stop))
}

// An ending's line says “End interview”, unless the end is next anyway.
pub proof fn endings_lead_to_the_end(
  questionnaire: Questionnaire,
  blocks: [Block],
  at: Size,
  ending: Answer,
) {
  spec entries = questionnaire.draft.entries

  require is_layout_of(questionnaire.form, blocks)
  require at < entries.size and entries[at].answers.has(ending) and ending.is_ending

  claim every block in blocks {
    every strip in block.strips {
      if block.stop == :question(at) and strip.is_way_on_from(ending.code) {
        strip.skip == if at + 1 < entries.size { some(:end) } else { none }
      }
    }
  }
}

pub spec fn stop_below(form: Form, stop: Stop) -> Stop {
  match stop {
    :question(at) => form.printed_below(at)
    :check(at) => :question(at)
    :end => :end
  }
}

// The rest of this file says what makes a layout right.

// Each question and check box is printed once, in order, with the skips that were worked out.
pub spec fn is_layout_of(form: Form, blocks: [Block]) -> Bool {
  (every stop: Stop { has_block(blocks, stop) == is_on(form, stop) })
    and are_in_order(form, blocks)
    and every block in blocks { is_faithful(form, block) }
}

pub spec fn has_block(blocks: [Block], stop: Stop) -> Bool {
  any block in blocks { block.stop == stop }
}

pub spec fn is_on(form: Form, stop: Stop) -> Bool {
  match stop {
    :question(at) => at < form.rows.size
    :check(at) => at < form.rows.size and form.rows[at].check is not none
    :end => true
  }
}

pub spec fn are_in_order(form: Form, blocks: [Block]) -> Bool {
  every j, later in blocks {
    every i in 0..j { rank(form, blocks[i].stop) < rank(form, later.stop) }
  }
}

// A check box comes just above its question.
pub spec fn rank(form: Form, stop: Stop) -> Int {
  2 * form.position(stop) + if stop is :question(_) { 1 } else { 0 }
}

// A block has its number and a line for each way out, and each line has just the form's skip.
pub spec fn is_faithful(form: Form, block: Block) -> Bool {
  (block.stop is :end or any strip in block.strips { strip.is_numbered() })
    and (every strip in block.strips { has_right_skip(form, block.stop, strip) })
    and match block.stop {
      :question(at) => at < form.rows.size and has_ways_on(form.survey.questions[at], block.strips)
      :check(at) => every is_yes: Bool {
        any strip in block.strips { strip.content == :outcome(at, is_yes) }
      }
      :end => true
    }
}

// Each code and each allowed number has exactly one way on, and nothing else has any. A code's is a
// line to circle or a write-in, and a number's never is.
pub spec fn has_ways_on(question: Question, strips: [Strip]) -> Bool {
  every value: Int {
    (question.offers(value) == any strip in strips { strip.is_way_on_from(value) })
      and every j, strip in strips {
        if strip.is_way_on_from(value) {
          (strip.content is :answer(_, _) | :write_in(_, _)) == question.codes.has(value)
            and every i in 0..j { not strips[i].is_way_on_from(value) }
        }
      }
  }
}

spec fn are_number_lines(range: Span?, strips: [Strip]) -> Bool {
  (every strip in strips { strip.content is not :answer(_, _) | :write_in(_, _) })
    and every value: Int {
      (range is some(numbers) and numbers.has(value))
          == (any strip in strips { strip.is_way_on_from(value) })
        and every j, strip in strips {
          every i in 0..j {
            not (strip.is_way_on_from(value) and strips[i].is_way_on_from(value))
          }
        }
    }
}

pub spec fn has_right_skip(form: Form, stop: Stop, strip: Strip) -> Bool {
  match strip.content {
    :answer(at, _) | :write_in(at, _) | :boxes(at, _, false) | :run(at, _, _) => stop
        == :question(at)
      and at < form.rows.size
      and (if strip.skip is some(to) { form.rows[at].leads_to(to) })
      and every value: Int {
        if strip.is_way_on_from(value) { strip.skip == form.printed_skip(at, value) }
      }
    :outcome(at, false) =>
      stop == :check(at) and at < form.rows.size and strip.skip == form.rows[at].check?.otherwise
    else => strip.skip is none
  }
}
