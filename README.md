# Paper Questionnaire Writer

Type a survey's questions, their coded answers and who should be asked each one. The page turns them into a form to print, with its numbers, skip arrows and interviewer's check boxes worked out, and works them out again whenever a question moves. It opens with a Ugandan household survey about water and mosquito nets.

    nets: Does your household have any mosquito nets?
      1 Yes
      2 No

    how_many: How many nets do you have?
      ask if nets = 1
      [__] nets

- **Write** on the left, and the form follows on the right. **Guide** lists all that you can type.
- **Click any answer** on the form to trace an interview through both the form and the text. If the route doesn't reach that answer, earlier ones are chosen so that it does.
- **Reorder** questions or whole sections by dragging, or press Alt+↑ or Alt+↓ in a question's text. Drag `animals` to just below `source`, and check box 4a turns into a plain skip.
- **Print** gives the blank form alone. The text is kept in your browser, and can be downloaded and opened as a .txt file.

It's written in Stet, whose pages are experimental, and has only been tried in Chromium. It has no server.

    stet run --watch    # serves it locally, with Node 22.15 or later
    stet prove --thorough && stet test --thorough --scripts
    stet release        # writes the site to site/dist

## The rules, and what's proved

These are proved for every survey, from its conditions once they've been read to its skips and check boxes before they're put into words. The code is in site/src/rules.

1. **Following the skips asks exactly the questions whose conditions hold,** whatever the answers are. An interviewer who gets an answer to each of them always reaches the end (`follow` in route.stet).
2. **Every jump goes forward,** to a question or a check box that's on the form, or to the end of the interview (`jumps_go_forward` in form.stet).
3. **A condition is refused if it relies on a later question, on its own question, or on a code that isn't offered.** A survey with no such condition is accepted, if its first question is for everyone (`Survey.from` in survey.stet).

It's also proved that two arrows that overlap are given different lanes of the margin (site/src/paper/arrows.stet).

The proofs are about any form that gets made. That making one always finishes, without a panic, is only tested.

## What's only tested

- **Reading the text, numbering, and the words of the check boxes.** For 400 generated surveys, a test types the survey out, follows nothing but the printed numbers and words through every possible interview, and compares that with the conditions.
- **That an answer only leads to a check box when it leaves the question in doubt,** on generated surveys. The search behind this gives up on a very tangled condition. That can add a needless box, or wrongly say that a clicked answer can't be reached, but the rules above still hold.
- **Moving.** A move rearranges the text, and the form is made afresh from that, so the rules above cover its skips. That the move loses no line is tested on the example.
- **All that's drawn and done on the page:** the arrows, the trace, Undo, saving, files, and what is printed. Page breaks, and that the trace stays off the paper, were checked by eye in one PDF.

## What the brief left open

- A jump depends on a "much earlier" answer whenever the answer just given, with all that it implies, doesn't settle it. A check box is numbered after the question above it, as 4a.
- A jump may also lead to a check box, or end the interview.
- `nets != 1` means that they were asked and gave another answer. `not nets = 1` also includes those who weren't asked.
- A section's condition applies to every question in it. So moving a question to another section can change who is asked it, and the page says so when it does.
- A move that would put a condition before what it relies on is refused.
- A text with any problem is refused as a whole, and can't be printed. A question that nobody could be asked only gets a warning.
- A question takes one code, or else is written in. There's no "circle all that apply", and a condition can't compare a number that's written in.
- A condition has at most 50 parts, and no blank line may come between it and its question.
- The browser keeps one questionnaire at a time.

The form is worked out at each keystroke. That took about 25 ms for the example's 19 questions, 75 ms for 95 and 170 ms for 304, and longer where conditions were nested dozens deep.

## The code

| In site/src | |
|-|-|
| rules/ | Conditions, the reasoning about them, and the form's routing, with their proofs |
| text/ | Reading the author's text, and moving its questions |
| paper/ | The form's lines, words and arrows |
| trace/ | Finding a sample interview, and marking its route |
| state/, views/ | The page |

The page uses Stet's look, panes, sortable, undo, uploads, icons, tabs, menus, dialog, toasts, tooltips and shortcuts. It leaves out two parts that might have fitted:

- **extra/code_view's `CodeField`** doesn't wrap lines, colors only the languages that it knows, and has one kind of mark. Questions are prose, and the trace has to show lines as asked, skipped, current or chosen.
- **filters** has no way to write a range of codes or "skipped", and its `!=` would count someone who was never asked.
