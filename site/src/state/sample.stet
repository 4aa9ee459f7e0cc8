// The sample interview that's being traced.
import widgets/toasts
import ./script
import ../paper/layout { number }
import ../rules/condition { Code, Mark }
import ../rules/form { Stop }
import ../rules/route { Route, follow }
import ../trace/standing { no_route }
import ../trace/steering { steer }

// The answers are kept by their questions' names, so that they follow a question that's moved.
var answers = Map<Text, Code>()

live replies: List<Mark> = match script.accepted {
  some(questionnaire) => questionnaire.draft.entries.map(entry => @answers.get(entry.name))
  none => []
}

pub live route: Route = match script.accepted {
  some(questionnaire) if @replies.any(reply => reply is not none) =>
    follow(questionnaire.form, @replies)
  else => no_route
}

pub fn choose(at: Size, code: Code) {
  questionnaire = script.accepted else return
  sheet = steer(questionnaire.form.survey, @replies, at, code) else {
    toasts.show("No interview reaches question {at + 1}.", kind: :warning)
    return
  }

  if not @route.stops.has(:question(at)) and at > 0 {
    toasts.show("Earlier answers were chosen for you, to reach question {at + 1}.")
  }

  for i, mark in sheet {
    if mark is some(chosen) { @answers[questionnaire.draft.entries[i].name] = chosen }
  }

  scroll_to(@route.stops.first_where(stop => stop is :question(next) and next > at) else :end)
}

pub fn choose_at_random() {
  questionnaire = script.accepted else return
  for at, entry in questionnaire.draft.entries {
    // Half of all interviews would otherwise be refused at the door, which shows very little.
    exits = questionnaire.form.rows[at].exits
    weighted =
      exits.flat_map(exit => List.filled(if exit.to is :end { 1 } else { 8 }, exit.values.low))
    @answers[entry.name] = weighted[Random.below(weighted.size)]
  }
}

pub fn clear() { @answers.clear() }

// Shows a stop in both the text and the form.
pub fn scroll_to(stop: Stop) {
  questionnaire = script.accepted else return
  entries = questionnaire.draft.entries
  if (entries.get(questionnaire.form.position(stop)) else entries.last()) is some(entry) {
    Window.scroll_into_view("line-{entry.line}")
  }

  Window.scroll_into_view("station-{number(stop)}")
  Window.scroll_into_view("stop-{number(stop)}")
}
