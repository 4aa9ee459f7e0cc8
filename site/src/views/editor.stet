// Where the author types. It's a clear textarea, over a copy of its lines that has the colors.
import browser
import icons { Icon }
import widgets/shortcuts
import ../state/commands
import ../state/moving
import ../state/sample
import ../state/script
import ../trace/standing { TracedLine, traced_lines }
import ../text/listing { Listed, line_at, listing, text_through, text_through_change }

pub view Editor() {
  live lines = listing(script.text)
  live traced = script.accepted.map(it => traced_lines(sample.route, it.draft)) else Map()

  <div class="editor">
    <div class="scroller">
      <div class="layers">
        <div class="lines" aria-hidden="true">
          for number, line in @lines key number {
            <ListedLine
              number={number}
              line={line}
              traced={@traced.get(number) else TracedLine {}}
            />
          }
        </div>
        <textarea
          id="script"
          aria-label="Questionnaire text"
          placeholder={"nets: Do you have a net?\n  1 Yes\n  2 No"}
          spellcheck="false"
          autocapitalize="off"
          value={script.text}
          on.input={script.type_text(value)}
          on.keydown={press(event)}
          on.keyup={follow_caret(event)}
          on.pointerup={follow_click()}
        ></textarea>
      </div>
    </div>
    <div role="status">
      if moving.notice is some(notice) {
        <p class="notice" class.refusal={notice.is_refusal}>{notice.text}</p>
      }
    </div>
    <Problems/>
  </div>
}

view ListedLine(number: Size, line: Listed, traced: TracedLine) {
  live has_problem = script.problems.any(problem => problem.line == number)

  <div
    id="line-{number}"
    class="line as-{line.style.name} {traced.standing.name}"
    class.chosen={traced.is_chosen}
    class.refused={@has_problem and script.is_refused}
    class.doubtful={@has_problem and not script.is_refused}
  >
    if line.question is some(at) { <span class="gutter">{at + 1}</span> }
    <span class="typed"><b>{line.start}</b>{line.rest}</span>
    if not line.comment.is_empty() { <span class="as-comment">{line.comment}</span> }
  </div>
}

view Problems() {
  <div class="problems" role="status" class.danger={script.is_refused}>
    for i, problem in script.problems key i {
      <button class="plain problem" on.click={go_to_line(problem.line)}>
        <Icon name={if script.is_refused { icons.circle_x } else { icons.triangle_alert }}/>
        <span><b>"Line {problem.line + 1}. "</b>{problem.message}</span>
      </button>
    }
  </div>
}

fn go_to_line(number: Size) {
  Window.focus("script")
  Window.place_caret("script", text_through(script.text, number))
  Window.scroll_into_view("line-{number}")
}

fn press(key: KeyEvent) {
  caret = key.selection?.0 else return
  match shortcuts.keys_of(key) else "" {
    "alt+up" => moving.nudge(caret, -1)
    "alt+down" => moving.nudge(caret, 1)
    "mod+z" => step_through_history(:undo)
    "mod+shift+z" | "mod+y" => step_through_history(:redo)
    else => return
  }

  key.prevent_default()
}

// The browser's own history knows nothing of moves, so the field uses the page's.
fn step_through_history(step: commands.Action) {
  before = copy script.text
  commands.run(step)
  if script.text == before { return }

  changed = text_through_change(before, script.text)
  Window.place_caret("script", changed)
  Window.scroll_into_view("line-{line_at(script.text, changed.size)}")
}

fn follow_caret(key: KeyEvent) {
  if key.selection is some((caret, _)) { moving.show_on_form(line_at(script.text, caret)) }
}

// A click doesn't report the caret, so this asks the browser, which counts in UTF-16.
fn follow_click() {
  field = document.get_element_by_id("script")?.as<HTMLTextAreaElement>() else return
  caret = String.slice(script.text, 0, field.selection_start).size
  moving.show_on_form(line_at(script.text, caret))
}
