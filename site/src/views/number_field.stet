// The field that lies over a number's boxes on screen, for typing a sample interview's number.
import browser
import widgets/toasts
import ../rules/condition { Reply, reply_at }
import ../rules/span { Span }
import ../state/sample
import ../trace/standing { written_within }

// `before` is the answer to go back to, so that typing 25 where 20 is the most doesn't leave a 2.
type Typing { text: Text, before: Reply }

pub view NumberField(at: Size, range: Span, instruction: Text?) {
  var typing: Typing? = none

  live written = written_within(sample.route, at, range)
  live is_wrong = @typing is some(typing)
    and not typing.text.is_blank()
    and read_number(typing.text, range) is none
  live rule = "Question {at + 1} takes a whole number from {range.low} to {range.high}."

  fn type_text(text: Str) {
    before = if @typing is some(typing) { typing.before } else { reply_at(sample.route.record, at) }
    @typing = Typing { text, before }
    match read_number(text, range) {
      some(number) => _ = sample.give_reply(at, number)
      none => sample.set_reply(at, before)
    }
  }

  fn stop_typing() {
    if @is_wrong { toasts.show("That wasn’t taken. {@rule}") }
    @typing = none
  }

  fn go_on() {
    if @is_wrong { return }
    @typing = none
    sample.choose(at, @written else range.low)
  }

  <input
    id="number-{at}"
    inputmode="numeric"
    autocomplete="off"
    aria-label="Question {at + 1}: write in"
    aria-description={instruction}
    aria-invalid={@is_wrong}
    value={@typing?.text else @written.map(number => "{number}") else ""}
    on.click={if @typing is none { begin_with(at, range.low) }}
    on.input={type_text(value)}
    on.keydown.enter={go_on()}
    on.blur={stop_typing()}
  />
  if @is_wrong { <small class="rule" role="alert">{@rule}</small> }
}

// Takes a number, and leaves it ready to be typed over.
pub action begin_with(at: Size, number: Int) {
  restart if running

  sample.choose(at, number, moves_on: false)
  Window.focus("number-{at}")
  await next_draw()
  if document.get_element_by_id("number-{at}")?.as<HTMLInputElement>() is some(field) {
    field.select()
  }
}

fn read_number(text: Str, range: Span) -> Int? {
  number = try text.trim().bytes.parse_digits(10)
  if range.has(number) { number } else { none }
}
