import ../paper/arrows { arrows, segments }
import ../paper/interviewer { Option, expect_interview, printed }
import ../paper/layout { lay_out }
import ../rules/route { follow }
import ../text/author { random_plan }
import ../text/fixtures { accepted, record_of }
import ../text/plans { Choice }

test "a trace highlights just what an interviewer would, on the form and in the text" {
  (seed, respondent) = (each(0..40), each(0..5))
  plan = random_plan(seed, 15, has_numbers: each(false, true))
  (questionnaire, meant) = (accepted(plan.text()), plan.random_interview(respondent))
  blocks = lay_out(questionnaire)
  filled_in = expect_interview(printed(blocks), plan, meant)
  route = follow(questionnaire.form, record_of(plan, meant))

  for i, item in printed(blocks) {
    filled = filled_in.get(item.number)
    expect standing_of(route, blocks[i].stop) == if filled is none { :skipped } else { :visited }
    strips = blocks[i].strips.filter(strip => is_chosen(route, strip.content))
    line = filled.map(it => Option { ..it, choice: Choice { ..it.choice, number: none } })

    // A number highlights its boxes as well as its run.
    expect printed([Block { stop: blocks[i].stop, strips }])[0].options
      == item.options.filter(it => it == line or (it == item.options[0] and filled != line))
  }

  // An arrow is lit from the skip that's taken down to the next number that's visited.
  (all, taken) = (arrows(blocks), skips_taken(route, blocks))
  var heading_for: Stop? = none
  for i, block in blocks {
    for j, strip in block.strips {
      if is_chosen(route, strip.content) and strip.skip != :end { heading_for = strip.skip }
      lit = segments(all, (i, j), strip.skip).filter(segment => is_followed(segment, (i, j), taken))
      expect lit.size <= 1 and lit.first()?.to == heading_for
      if strip.is_numbered() and filled_in.has(number(block.stop)) { heading_for = none }
    }
  }

  traced = traced_lines(route, questionnaire.draft)
  for at, part in plan.parts {
    if part.is_heading() { continue }
    given = meant.get(part.name)
    for i, line in part.lines {
      if line.role == :comment { continue }
      shown = traced[plan.first_line_of(at) + i]
      expect shown.standing == if given is none { :skipped } else { :visited }
      is_given = given is some(it)
        and line.role == if it.digits == "" { :write_in } else { :code(it) }
      has_no_line = given is some(it) and it.digits == "" and part.find(:write_in) is none
      expect shown.is_chosen == if has_no_line { line.role == :opening } else { is_given }
    }
  }
}
