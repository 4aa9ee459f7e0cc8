# Paper Questionnaire Writer

Type a survey's questions, their coded answers and who should be asked each one. The page turns them into a form to print, with its numbers, skip arrows and interviewer's check boxes worked out, and works them out again whenever a question moves. It opens with a Ugandan household survey about water and mosquito nets.

    nets: Does your household have any mosquito nets?
      1 Yes
      2 No

    how_many: How many nets do you have?
      ask if nets = 1
      [__] nets

- **Write** on the left, and the form follows on the right. **Guide** lists all that you can type.
- **Click any answer** on the form to trace an interview through both the form and the text. If the route doesn't reach that answer, earlier ones are chosen so that it does.
- **Reorder** questions or whole sections by dragging, or press Alt+↑ or Alt+↓ in a question's text. Drag `animals` to just below `source`, and check box 4a turns into a plain skip.
- **Print** gives the blank form alone. The text is kept in your browser, and can be downloaded and opened as a .txt file.

It's written in Stet, whose pages are experimental, and has only been tried in Chromium. It has no server.

    stet run --watch    # serves it locally, with Node 22.15 or later
    stet prove --thorough && stet test --thorough --scripts    # needs Chromium and Python 3.10
    stet release        # writes the site to site/dist

## Questions for the owner

The first three can change who is asked a question, so they should be settled before a release.

1. **Should a moved question keep its old section's condition?** It takes the new section's, and only a passing message says so. A question that's dragged out from under `ask if consent = 1` can be asked of people who refused. The page could copy the condition onto it, or ask first.
2. **Should there be subsections?** Any heading ends the section above it, and its condition. So `### Nets` begins a section for everyone, titled "# Nets". It could keep the outer condition, or be refused.
3. **May "ask if" come after a question's answers?** It may, and belongs to that question. In a text with no blank lines, its author might have meant it for the next one. It could be refused there.
4. **Does the page have to open from a file, or offline?** It runs no code on a server, but has to be loaded from a web host.
5. **Should a comment work at the end of a line, and `[__]` in a question's wording?** Both are printed as they're typed.
6. **Will any form be as extreme as these?**
   - The margin stops widening at eight arrows side by side. Thirty are hard to follow, and sixty merge into a band. The "Go to" words are still right, and the arrows could be left out.
   - A question that's taller than a page (about 40 codes) starts a new one, which can leave the last nearly empty, and runs on with no "continued". Its codes could go in columns.
   - A chain of questions that each hang on the last takes 0.3 s a keystroke at 100 questions, 1.5 s at 200 and 10 s at 400. Ten tangled conditions of 48 parts take 2 s. The form could wait for a pause in the typing.

## The rules, and what's proved

These are proved for every survey, of any size. They begin with its conditions once they've been read, and end with the form's lines and the pieces of its arrows, before those are put into words or drawn.

1. **Following the skips asks exactly the questions whose conditions hold,** whatever the answers are. An interviewer who gets an answer to each of them always reaches the end (`follow` in rules/route.stet).
2. **Every jump goes forward,** to a question or a check box that's on the form, or to the end of the interview (`jumps_go_forward` in rules/form.stet). No check box just says "Always." or "Never." (`Form`).
3. **A condition is refused if it relies on a later question, on its own question, or on a code that isn't offered.** A survey with no such condition is accepted, if its first question is for everyone (`Survey.from` in rules/survey.stet).
4. **The form has each question and check box once, in order,** beginning with question 1. Each code, and each check box's Yes and No, has a line with just the skip that was worked out for it (`lay_out`, `starts_at_the_top` and `carries_on` in paper/layout.stet).
5. **Each "Go to" has an arrow that runs unbroken to the question or check box that it names.** No other arrow shares its lane on the way, and each arrow starts at a "Go to" (paper/finger.stet, and `arrows` in paper/arrows.stet).
6. **Any text is either refused or made into a form.** Reading it, working out its skips, looking for warnings, and laying out its lines and arrows all finish without a panic.

Rule 6 doesn't say how long that takes, or that the browser has enough stack and memory for it. The proofs take `Condition.holds` as what a condition means, and `stet prove` notes that it assumes that the code in two of `Form`'s claims returns.

## What's only tested

Most of these tests use generated surveys that are typed as a person would (text/author.tests). They have sections, ranges, "skipped", written-in answers, labels, codes such as 0, 01 and 96 in any order, and few brackets. Who should be asked comes from a model that shares no code with the page (text/plans.tests).

- **Reading the text:** that names, codes, ranges and sections mean what their author meant, that a good text is accepted, and that a refused condition stops the form and points at the right line.
- **The printed numbers, and the words of the questions and check boxes.** A test follows nothing but those, through every possible interview of 800 small surveys, and through 100 interviews each of a dozen that have 100 to 300 questions. It also tries very deep and very tangled conditions, and two forms that it reads back from the page itself.
- **That an answer only leads to a check box when it leaves the question in doubt,** on small surveys, and where several questions share a long condition. The search behind this gives up on very tangled conditions. That can add a needless box (about 11 in 2,000 generated forms of 300 questions), or wrongly say that a clicked answer can't be reached. The rules above still hold.
- **Moving.** A move rearranges the text, and the form is made afresh from that, so the rules above cover its skips. Every possible move in 120 small surveys is tested, and runs of moves in longer ones. Each question has to keep its own answers and condition, and a move has to be refused exactly when it would put a condition before what it relies on, or leave a section where it is.
- **The arrows as they're drawn.** A test follows each line that Chromium lays out for printing, from its "Go to" to the number, on five forms of up to 120 questions.
- **The trace:** that it marks just what an interviewer would, in the form and the text.
- **That the trace stays off the paper.** test/printing.py prints the example to PDF, blank and then traced by pointer, by keyboard and at random, and the files have to be the same.
- **That Chromium copes with a long form:** 300 varied questions, 200 check boxes in a row, and 100 questions that each hang on the last.
- **The rest of the page:** Undo, saving, files, and that only an accepted form is printed.

Page breaks were only checked by eye, in PDFs of the example and of a question with 59 codes.

## What the brief left open

- A jump depends on a "much earlier" answer whenever the answer just given, with all that it implies, doesn't settle it. A check box is numbered after the question above it, as 4a.
- A jump may also lead to a check box, or end the interview.
- `nets != 1` means that they were asked and gave another answer. `not nets = 1` also includes those who weren't asked.
- A section's condition applies to every question in it.
- There are no subsections. A line that begins with three or more # is refused.
- A move changes only the order, and one Undo takes back all of it.
  - Where a question would reach more people in its new place, its old section's condition is joined to its own "ask if", and the message says so. Nothing is added otherwise, and nothing is ever taken away.
  - It's refused if the new section would keep the question from someone who's asked it now. To do that, cut and paste the question.
  - It's refused if it would put a condition, including the one to be kept, before what it relies on, or if the joined condition would be too long.
- A text with any problem is refused as a whole, and can't be printed. A question that nobody could be asked only gets a warning.
- A question takes one code, or else is written in. There's no "circle all that apply", and a condition can't compare a number that's written in.
- A condition has at most 50 parts, and no blank line may come between it and its question. An answer or a note that comes after a blank line is part of the question above, and gets a warning.
- An "ask if" that comes after one of its question's answers, coded or written in, is refused. It may follow a note.
- On any line, `//` after a space or a tab begins a comment, which moves with its line and is never printed. A space that doesn't break counts too. With no space before it, as in a web address, it's ordinary text.
- Digit boxes, such as `[__]`, are refused in a question's wording. `___` there is printed as it's typed.
- The browser keeps one questionnaire at a time.

The form is worked out at each keystroke. That took about 25 ms for the example's 19 questions, 75 ms for 95 and 170 ms for 304, and longer where conditions were nested dozens deep.

## The code

| In site/src | |
|-|-|
| rules/ | Conditions, the reasoning about them, and the form's routing, with their proofs |
| text/ | Reading the author's text, and moving its questions |
| paper/ | The form's lines, words and arrows, with their proofs |
| trace/ | Finding a sample interview, and marking its route |
| state/, views/ | The page |

The page uses Stet's look, panes, sortable, undo, uploads, icons, tabs, menus, dialog, toasts, tooltips and shortcuts. It leaves out two parts that might have fitted:

- **extra/code_view's `CodeField`** doesn't wrap lines, colors only the languages that it knows, and has one kind of mark. Questions are prose, and the trace has to show lines as asked, skipped, current or chosen.
- **filters** has no way to write a range of codes or "skipped", and its `!=` would count someone who was never asked.
