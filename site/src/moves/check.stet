// The check that every move has to pass: it changes nothing about who is asked.
import ./messages
import ../rules/reordering { Crossing, Effect, ask_the_same_people, effect_of_reordering }
import ../text/draft { Draft, Refusal }
import ../text/questionnaire { RefusedDraft, read_questionnaire, read_survey }

// Reads both texts afresh, and pairs their questions by name, so that no slip in moving or joining
// their lines can get past it. It refuses a move past an ending, since nothing can mend that.
pub fn effect_of_move(text: Str, moved: Str) -> Effect fails RefusedDraft | Refusal {
  claim if succeeds and result == :same_people { keeps_who_is_asked(text, moved) }

  (before, after) = (Draft(text), Draft(moved))
  origins: List<Size> = after.entries.map(entry => {
    before.entries.find_where(it => it.name == entry.name) else panic("a move keeps every name")
  })

  effect_of_reordering(read_survey(before), read_survey(after), origins) catch Crossing(crossing) {
    fail messages.passes_ending(before, crossing)
  }
}

// An accepted text stays so, and each question is put to just those who were asked its namesake.
pub spec fn keeps_who_is_asked(text: Str, moved: Str) -> Bool {
  :accepted(before) = read_questionnaire(text) else return true
  read_questionnaire(moved) is :accepted(after) and any origins: List<Size> {
    are_namesakes(before.draft, after.draft, origins)
      and ask_the_same_people(before.form.survey, after.form.survey, origins)
  }
}

spec fn are_namesakes(before: Draft, after: Draft, origins: [Size]) -> Bool {
  origins.size == after.entries.size and every at, origin in origins {
    origin < before.entries.size and before.entries[origin].name == after.entries[at].name
  }
}
