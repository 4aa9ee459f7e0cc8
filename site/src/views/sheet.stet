// The paper form, as it's previewed and printed.
import ./margin { Margin }
import ./number_field { NumberField }
import ../paper/arrows { arrows, segments }
import ../paper/blanks { pieces, without_blanks }
import ../paper/layout { Strip, instruction, lay_out, number }
import ../rules/condition { Value, reply_at }
import ../rules/form { Stop }
import ../rules/span { Span }
import ../state/sample
import ../trace/standing { is_chosen, skips_taken, standing_of, written_within }
import ../text/draft { Answer, Boxes, Draft, written_in }
import ../text/questionnaire { Questionnaire }

pub view Sheet(questionnaire: Questionnaire) {
  live blocks = lay_out(questionnaire)
  live all_arrows = arrows(@blocks)
  live lanes = @all_arrows.map(arrow => arrow.lane + 1).max() else 0
  live taken = skips_taken(sample.route, @blocks)
  live has_runs = @blocks.any(block => block.strips.any(strip => strip.content is :run(_, _, _)))

  <article class="sheet light" aria-label="The paper form">
    <Cover draft={questionnaire.draft} has_runs={@has_runs}/>
    if questionnaire.draft.entries.is_empty() {
      <p class="empty">
        "There are no questions yet. Type one, such as “nets: Do you have a net?”"
      </p>
    }
    for i, block in @blocks key block.stop {
      <div
        class="block {standing_of(sample.route, block.stop).name}"
        id="stop-{number(block.stop)}"
      >
        for j, strip in block.strips key j {
          <div class="strip" class.chosen={is_chosen(sample.route, strip.content)}>
            <StripLine stop={block.stop} strip={strip}/>
            <Margin
              segments={segments(@all_arrows, (i, j), strip.skip)}
              lanes={@lanes}
              place={(i, j)}
              taken={@taken}
            />
          </div>
        }
      </div>
    }
  </article>
}

view Cover(draft: Draft, has_runs: Bool) {
  <header class="cover">
    <h2>{draft.title else "Untitled questionnaire"}</h2>
    for i, text in draft.cover key i { <p class="fill"><WithBlanks text={text}/></p> }
    <p class="directions">
      "Circle one code, or write in the answer. If there is an instruction beside it, follow that. "
      "Otherwise carry on down the page."
      if has_runs {
        " Where a number has “If” lines under it, follow the one that fits."
      }
    </p>
  </header>
}

view StripLine(stop: Stop, strip: Strip) {
  match strip.content {
    :heading(title) => <h3>{title}</h3>
    :question(wording) => <p class="lead">
      <b class="numeral">{number(stop)}</b><span>{wording}</span>
    </p>
    :note(text) => <p class="note fill"><WithBlanks text={text}/></p>
    :run(at, numbers, text) => <RunLine at={at} numbers={numbers} text={text} skip={strip.skip}/>
    :boxes(at, boxes, _) => <BoxesLine at={at} boxes={boxes} skip={strip.skip}/>
    :answer(at, answer) => <AnswerLine at={at} answer={answer} skip={strip.skip}/>
    :write_in(at, write_in) => <WriteInLine at={at} label={write_in.label} skip={strip.skip}/>
    :check => {
      <p class="lead boxed">
        <b class="numeral">{number(stop)}</b>
        <span><strong>"Interviewer’s check."</strong>" Don’t read it aloud. Is this true?"</span>
      </p>
    }
    :clause(clause) => {
      <p class="clause boxed" class.listed={clause.depth > 0}>
        <span style.margin-left="{clause.depth * 1}rem">{clause.text}</span>
      </p>
    }
    :outcome(_, is_yes) => {
      <p class="outcome boxed" class.last={not is_yes}>
        <span class="tick"></span>
        <span>
          if is_yes { "Yes" } else { "No" }
        </span>
        <Instruction skip={strip.skip}/>
      </p>
    }
    :end => <p class="closing">"End of interview. Thank the respondent."</p>
  }
}

view AnswerLine(at: Size, answer: Answer, skip: Stop?) {
  live name = "{answer.digits} {without_blanks(answer.label)}"

  <ReplyButton at={at} value={answer.code} name={@name} skip={skip}>
    <span class="code">{answer.digits}</span>
    <span class="fill"><WithBlanks text={answer.label}/></span>
  </ReplyButton>
}

view WriteInLine(at: Size, label: Str, skip: Stop?) {
  <ReplyButton at={at} value={written_in} name="write in" skip={skip}>
    <span class="fill"><WithBlanks text={label}/></span>
  </ReplyButton>
}

// A line that gives a reply in the trace when it's clicked.
view ReplyButton(at: Size, value: Value, name: Str, skip: Stop?, children: view()) {
  <button
    class="plain answer"
    aria-label="Question {at + 1}: {name}"
    aria-description={skip.map(instruction)}
    aria-pressed={reply_at(sample.route.record, at) == value}
    on.click={sample.choose(at, value)}
  >
    children()
    <Instruction skip={skip}/>
  </button>
}

view BoxesLine(at: Size, boxes: Boxes, skip: Stop?) {
  <label class="answer" for="number-{at}">
    <span class="fill">
      <WithBlanks text={boxes.label}>
        <NumberField at={at} range={boxes.range} instruction={skip.map(instruction)}/>
      </WithBlanks>
    </span>
    if boxes.allow_line is not none {
      <span class="allowed">"{boxes.range.low} to {boxes.range.high}"</span>
    }
    <Instruction skip={skip}/>
  </label>
}

view RunLine(at: Size, numbers: Span, text: Str, skip: Stop?) {
  <button
    class="plain answer"
    aria-label="Question {at + 1}: {text}"
    aria-description={skip.map(instruction)}
    aria-pressed={written_within(sample.route, at, numbers) is not none}
    on.click={number_field.begin_with(at, numbers.low)}
  >
    <span class="run">{text}</span>
    <Instruction skip={skip}/>
  </button>
}

view Instruction(skip: Stop?) {
  if skip is some(stop) {
    <span class="leader"></span>
    <span class="skip">{instruction(stop)}</span>
  }
}

// Any children lie over the boxes.
view WithBlanks(text: Str, children: view()) {
  for i, piece in pieces(text) key i {
    match piece {
      :words(words) => <span>{words}</span>
      :line => <span class="blank"></span>
      :boxes(count) => <span class="digits">
        for _ in 0..count { <span></span> }
        children()
      </span>
    }
  }
}
