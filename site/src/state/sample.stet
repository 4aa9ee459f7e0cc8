// The sample interview that's being traced.
import widgets/toasts
import ./script
import ../paper/layout { number }
import ../rules/condition { Reply, Value }
import ../rules/form { Stop }
import ../rules/route { Route, follow }
import ../trace/standing { no_route }
import ../trace/steering { steer }

// The text may be edited so that a code's value is a number's, and it's then another answer.
type Remembered { value: Value, is_number: Bool }

// The replies are kept by their questions' names, so that they follow a question that's moved.
var remembered = Map<Text, Remembered>()

live replies: List<Reply> = match script.accepted {
  some(questionnaire) => List.filled_by(questionnaire.draft.entries.size, at => {
    given = try @remembered.get(questionnaire.draft.entries[at].name)
    is_number = questionnaire.form.survey.questions[at].has_number(given.value)
    if is_number == given.is_number { some(given.value) } else { none }
  })
  none => []
}

pub live route: Route = match script.accepted {
  some(questionnaire) if @replies.any(reply => reply is not none) =>
    follow(questionnaire.form, @replies)
  else => no_route
}

pub fn choose(at: Size, value: Value, moves_on: Bool = true) {
  if not give_reply(at, value) {
    toasts.show("No interview reaches question {at + 1}.", kind: :warning)
    return
  }

  next = @route.stops.first_where(stop => stop is :question(later) and later > at) else :end
  scroll_to(if moves_on { next } else { :question(at) })
}

// Gives an answer, and any earlier ones that it needs. Returns false if no interview has it.
pub fn give_reply(at: Size, value: Value) -> Bool {
  questionnaire = script.accepted else return false
  record = steer(questionnaire.form, @replies, at, value) else return false
  if not @route.stops.has(:question(at)) and at > 0 {
    toasts.show("Earlier answers were chosen for you, to reach question {at + 1}.")
  }

  for i, reply in record {
    if reply is not none { set_reply(i, reply) }
  }

  true
}

pub fn set_reply(at: Size, reply: Reply) {
  questionnaire = script.accepted else return
  (name, question) = (questionnaire.draft.entries[at].name, questionnaire.form.survey.questions[at])
  match reply {
    some(value) => @remembered[name] = Remembered { value, is_number: question.has_number(value) }
    none => _ = @remembered.swap_remove(name)
  }
}

pub fn choose_at_random() {
  questionnaire = script.accepted else return
  for at, row in questionnaire.form.rows {
    // Half of all interviews would otherwise be refused at the door, which shows very little.
    weighted =
      row.exits.flat_map(exit => List.filled(if exit.to is :end { 1 } else { 8 }, exit.values))
    values = weighted[Random.below(weighted.size)]
    set_reply(at, values.low + Random.below(values.high - values.low + 1))
  }
}

pub fn clear() { @remembered.clear() }

// Shows a stop in both the text and the form.
pub fn scroll_to(stop: Stop) {
  questionnaire = script.accepted else return
  entries = questionnaire.draft.entries
  if (entries.get(questionnaire.form.position(stop)) else entries.last()) is some(entry) {
    Window.scroll_into_view("line-{entry.line}")
  }

  Window.scroll_into_view("station-{number(stop)}")
  Window.scroll_into_view("stop-{number(stop)}")
}
