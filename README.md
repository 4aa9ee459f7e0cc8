# Paper Questionnaire Writer

Type a survey's questions, their coded answers and who should be asked each one. The page turns them into a form to print, with its numbers, skip arrows and interviewer's check boxes worked out, and works them out again whenever a question moves. It opens with a Ugandan household survey about water and mosquito nets.

    nets: How many mosquito nets does your household have?
      [__] nets

    hung: Did anyone sleep under a net last night?
      ask if nets > 0
      1 Yes
      2 No

- **Write** on the left, and the form follows on the right. **Guide** lists all that you can type.
- **Click any answer** on the form to trace an interview through both the form and the text. If the route doesn't reach that answer, earlier ones are chosen so that it does.
- **Reorder** questions or whole sections by dragging, or press Alt+↑ or Alt+↓ in a question's text. That never changes who is asked. Drag `animals` to just below `source`, and check box 4a turns into a plain skip.
- **Print** gives the blank form alone. The text is kept in your browser, and can be downloaded and opened as a .txt file.

It's written in Stet, whose pages are experimental, and has only been tried in Chromium. It has no server.

    stet run --watch    # serves it locally, with Node 22.15 or later
    stet prove --thorough && stet test --thorough --scripts    # needs Chromium and Python 3.10
    stet release        # writes the site to site/dist

## Numbers

    age: How old are you?
      [__] years
      allow 12-95
      98 Don't know

    married: Are you married?
      ask if age >= 18

An uncoded answer with one group of up to nine digit boxes, and no other blank, is a whole number, from 0 to the most that fits.

- **`allow 12-95`** narrows that range, and is printed beside the boxes as "12 to 95". It's refused if it runs backwards, doesn't fit the boxes, or isn't just under them. Only a comment may come between.
- **Codes may follow,** and have to be above the whole range. The interviewer writes a number or circles one code, and a code never counts as a number.
- **`=` and `!=`** take numbers, ranges and codes, as in `age = 15-49, 98`. `!=` means asked, with any other answer, a code included.
- **`<`, `<=`, `>` and `>=`** take one number. They're false if the question was skipped or a code was circled.
- **A condition is refused** for a value that's neither in the range nor a code, a comparison with a code, or a range from a number to a code. On a number question, so is a comma with no space after it, so that `5,000` is never read as 5 or 0.
- **On paper,** where all numbers lead to one place, any skip stands beside the boxes. Otherwise each run of numbers that lead to one place has a line, such as "If 15 to 49", lowest first and as long as it can be. With no `allow` line, a last run of several numbers reads "If 5001 or more". The codes follow. Just the forms that have such lines end their directions with "Where a number has “If” lines under it, follow the one that fits."
- **A check box** has a statement for each run that it looks for, such as "The number written at question 2 is 15 to 49." The opposite is "No number from 15 to 49 is written at question 2.", which is plainly true if that question was skipped or has a code circled.
- **To trace a number,** click the boxes or a run, which takes its lowest, and type another if you like. One outside the range isn't taken: the answer from before you typed stays, and the page says what's allowed. Enter goes on to the next question.
- **Clicking a later answer keeps your numbers.** It takes the traced numbers above that answer, earliest first, and keeps each, with its question still asked, if some interview reaches the answer with it and with those already kept. Only then does it prefer your earlier codes. A number that has to change becomes the lowest that leads there. One that no longer shows on the form isn't traced: it comes back if its question does and it fits, but no traced answer is changed for it.
- **Moves and the "Nobody will be asked" warning** go by what the numbers mean, so `age > 17` is the same as `age >= 18`.

## Ending the interview

    consent: May I begin?
      1 Yes
      2 No -> end

Nobody who gives a marked answer is asked any later question. The form, the trace and the warnings are just as if each later question also had `not consent = 2` in its condition. That uses none of a condition's 50 parts, and your text isn't rewritten.

- **The mark** is `->` or `→`, then `end` in any case, with or without spaces around the arrow. It comes last on its line, before any comment. Typed twice over, it counts as one. A mark inside a comment means nothing.
- **Any other arrow is ordinary text.** A code whose label still has `->`, `→` or `=>`, once its mark and comment are taken off, gets a warning that it's printed as typed and skips nothing.
- **Any number of codes may have it,** including those under a number's boxes. Any other line that ends with it is refused.
- **On paper,** the code has "End interview" beside it, unless it's on the last question. That's so even on a question that nobody will be asked. The mark is never printed, there or in a check box.
- **A move still never changes who is asked.** So a question can only pass one that has a mark, or be passed by it, if nobody who gives the marked answer would be asked that question. Otherwise the move is refused, and names the two. To do it anyway, cut and paste.

## The rules, and what's proved

These are proved for every survey, of any size. The proofs start from the questions, conditions and marks as the page has read them, and stop at a list of the form's lines and arrows. So two jobs are only tested: **reading what you typed,** which includes finding the marks and applying a section's condition, and **wording and drawing the form,** which includes what a check box says and keeping the marks off the paper.

1. **Following the skips asks exactly the questions whose conditions hold,** until a marked code is circled, whatever codes are circled and numbers written. An interviewer who gets an answer to each of them always reaches the end (`follow` in rules/route.stet).
2. **Every jump goes forward,** to a question or a check box that's on the form, or to the end of the interview (`jumps_go_forward` in rules/form.stet). No check box just says "Always." or "Never." (`Form`).
3. **A condition is refused if it relies on a later question, on its own question, or on a code or a number that isn't offered,** or if a range runs from a number to a code. What's proved is that no form is worked out from such a condition (`Survey` in rules/survey.stet). It's only tested that the page then refuses the text, rather than leave the condition out, and that it accepts a good text.
4. **The form has each question and check box once, in order,** beginning with question 1. Each code and number, and each check box's Yes and No, has a line with just the skip that was worked out for it (`lay_out`, `starts_at_the_top` and `carries_on` in paper/layout.stet).
5. **Each "Go to" has an arrow that runs unbroken to the question or check box that it names.** No other arrow shares its lane in the margin on the way, and each arrow starts at a "Go to" (paper/finger.stet, and `arrows` in paper/arrows.stet).
6. **Any text is either refused or made into a form.** Reading it, working out its skips, looking for warnings, and laying out its lines and arrows all finish without crashing, given enough time, memory and stack. Splitting it into the editor's colored lines also finishes without crashing, and loses no character (`listing` in text/listing.stet). That isn't proved of the rest of the page, such as drawing those lines, moving a question or choosing a trace's answers.
7. **A move never changes who is asked any question,** whatever the answers are. This is checked on every move, by reading the new text and comparing it with the old. What's proved is that after any move that's made, the text is accepted and each of its questions is put to just those who were asked it before (`move` in moves/move.stet, and rules/reordering.stet). It's only tested that a move loses no question, and isn't refused without need.
8. **Every allowed number has exactly one line that says where to go next,** at its boxes or on an "If" line, and so has each code (`has_ways_on` in paper/layout.stet). The runs of numbers for the "If" lines are worked out lowest first, each as long as it can be (`Form.runs`).
9. **A code never counts as a number.** Each is above its question's range (`Question`). A comparison picks just the allowed numbers that it's true of, and no code (`Question.numbers_that_are`).
10. **An interviewer who circles a marked code is never sent on to another question** (`follow`). Its line has the skip to the end, or no skip if it's on the last question (`endings_lead_to_the_end` in paper/layout.stet).
11. **In an accepted text, a section's condition that applies to no question has a warning at its line, and so has each code whose label has `->`, `→` or `=>`** (`warnings` in text/questionnaire.stet). It's only tested that they say the right thing, that no other line gets them, and that the page shows them.

The proofs take `Condition.holds` as what a condition means, and `Survey.asks` as who should be asked, so a mistake in either wouldn't be caught by them. `stet prove` notes that it assumes that `Form.runs` returns. That function's own claims prove that it does.

## What's only tested

Most of these tests use generated surveys that are typed as a person would (text/author.tests). They have sections, ranges, "skipped", written-in answers, labels, codes such as 0, 01 and 96 in any order, and few brackets. Many have numbers, which are tried on and beside each one that a condition names. Who should be asked comes from a model that shares no code with the page (text/plans.tests).

- **Reading the text:** that names, codes, digit boxes, `allow` lines, signs, ranges and sections mean what their author meant, that a good text is accepted, and that a refused condition, subsection, digit box, `allow` or code stops the form and points at the right line.
- **The printed numbers, and the words of the questions, runs and check boxes.** A test follows nothing but those, through every possible interview of 800 small surveys, through 400 more that have numbers, and through 50 interviews each of two dozen that have 100 to 300 questions. It also tries very deep and very tangled conditions, and three forms that it reads back from the page itself.
- **That an answer only leads to a check box when it leaves the question in doubt,** on small surveys, and where several questions share a long condition. The search behind this gives up on very tangled conditions. That can add a needless box (about 11 in 2,000 generated forms of 300 questions), or wrongly say that a clicked answer can't be reached. The rules above still hold.
- **That nothing in a comment reaches the paper or changes a skip.** Surveys with comments on most of their lines have to be read just as they are without them.
- **That the kind of space changes nothing.** 200 surveys with a mix of all the kinds have to be read just as they are with ordinary ones, and every possible move in 40 has to do the same.
- **The end mark:** that it's read however it's typed, refused on any other line, and never printed. The printed words are followed through every interview of 400 small surveys with marks, and some of six long ones. In 400 more, the form and the warnings have to be those of the same survey with a condition on each later question, and in 100 so does the trace's choice of earlier answers. Every possible move in 200 is compared with the model.
- **That the directions mention "If" lines** just when the form has some.
- **The rest of moving:** that no question or line is lost, that a condition is added or a move refused just when it has to be, and that a refused move leaves the text as it was. Every possible move in 240 small surveys, half of them with numbers, is compared with the model, over all of their interviews. Runs of moves in longer ones use a sample of interviews, which can't show that an addition or a refusal was needed. The form is made afresh after a move, so the rules above cover its skips.
- **The arrows as they're drawn.** A test follows each line that Chromium lays out for printing, from its "Go to" to the number, on six forms of up to 120 questions.
- **The trace:** that it marks just what an interviewer would, in the form and the text, that only an allowed number is taken, and that a later click keeps each traced number that it can. A click on every answer of 600 small surveys is compared with a model that lists all their interviews. Ten forms of 120 questions are only compared with one respondent each.
- **The "Nobody will be asked" warning:** that it's given for just those questions, in 200 small surveys with numbers.
- **That warnings stay off the paper,** and don't stop it printing.
- **That the trace stays off the paper.** test/printing.py prints the example to PDF, blank and then traced by pointer, by keyboard, by typing a number and at random, and the files have to be the same.
- **That Chromium copes with a long form:** 300 varied questions, 200 check boxes in a row, 100 questions that each hang on the last, and 300 with hundreds of marks.
- **The rest of the page:** Undo, saving, files, and that only an accepted form is printed.

Page breaks were only checked by eye, in PDFs of the example and of a question with 59 codes.

## What the brief left open

- A jump depends on a "much earlier" answer whenever the answer just given, with all that it implies, doesn't settle it. A check box is numbered after the question above it, as 4a.
- A jump may also lead to a check box, or end the interview.
- `nets != 1` means that they were asked and gave another answer. `not nets = 1` also includes those who weren't asked.
- A section's condition applies to every question in it, and a section ends at the next heading. If it has no questions, its "ask if" gets a warning. A move that empties a section is still made, and then gets that warning.
- There are no subsections. A line that begins with three or more # is refused.
- A move changes only the order, and one Undo takes back all of it.
  - Where a question would reach more people in its new place, its old section's condition is joined to its own "ask if", and the message says so. Nothing is added otherwise, and nothing is ever taken away.
  - It's refused if the new section would keep the question from someone who's asked it now. To do that, cut and paste the question.
  - It's refused if it would put a condition, including the one to be kept, before what it relies on, or if the joined condition would be too long.
  - It's refused if passing a marked answer would change who is asked.
  - After Alt+↑ or Alt+↓, just the latest message shows, under the text, and the question is kept in sight.
- A text with any problem is refused as a whole, and can't be printed. A question that nobody could be asked only gets a warning. Warnings show once the text is accepted. They change nothing on the form, don't stop it printing, and never reach the paper.
- A question takes one code, or else is written in. There's no "circle all that apply".
- A condition has at most 50 parts, and no blank line may come between it and its question. An answer or a note that comes after a blank line is part of the question above, and gets a warning.
- An "ask if" that comes after one of its question's answers, coded or written in, is refused. It may follow a note.
- Anywhere on any line, U+00A0, U+1680, U+2000 to U+200A, U+202F, U+205F and U+3000 count as an ordinary space, and are printed as one. They stay in your text, except in a condition that a move adds to.
- On any line, `//` after a space or a tab begins a comment, which moves with its line and is never printed. With no space before it, as in a web address, it's ordinary text.
- Digit boxes, such as `[__]`, are refused in a question's wording. `___` there is printed as it's typed.
- The browser keeps one questionnaire at a time.

## Limits

- **Only a whole number can be compared, and only with a number that's typed in the condition.** Dates, decimals, sums and comparing two answers are left out. Of any other answer that's written in, a condition can only say "asked" or "skipped".
- **Conditions can be too tangled to compare.** The search gives up after supposing 1,000 answers. A move then adds a condition that may not be needed, or is refused though it might be safe. That can happen between two sections whose 48-part conditions mean the same but are written differently. Under such conditions, a click may also lose a traced number that could have stayed.
- **Under a question with no answer lines, an "ask if" belongs to that question,** even if it was meant for the one below. With no blank line above it, the two can't be told apart.
- **A line that begins with one word and a colon is a question,** even `Date: __/__/____`, unless `___` or digit boxes come next.
- **"ask if" inside a wording is only wording,** and a line holds one code, so `1 Yes 2 No` is one.
- **Notes print above the codes,** wherever they're typed.
- **A comment just above a question moves with it,** even a commented-out code.
- **A skip that's typed only in words isn't noticed,** as in `2 No, go to 3`. Nor is an arrow on any line but a code's. Both are printed, and skip nothing.
- **The page needs a web host.** It runs no code on a server, but won't open from a file.
- **Dozens of arrows merge.** The margin stops widening at eight side by side. Thirty are hard to follow, and sixty merge into a band. The "Go to" words are still right.
- **A question can be taller than a page,** at about 40 codes. It starts a new one, which can leave the last nearly empty, and runs on with no "continued".
- **Long chains are slow,** since the form is worked out at each keystroke. That took about 25 ms for the example's 19 questions, 75 ms for 95 and 170 ms for 304. But a chain of questions that each hang on the last takes 0.3 s at 100 questions, 1.5 s at 200 and 10 s at 400. Ten tangled conditions of 48 parts take 2 s. Nine digit boxes take no longer than two. Marks add no time, unless all of a question's codes have one: 150 such questions among 300 take 0.7 s. A move among 300 marked questions takes up to 3 s, and a click that changes 150 codes to keep 150 numbers takes about 1 s.
- **A branch for each of 146 districts takes seconds for a keystroke,** and a huge pasted file freezes the page.

## The code

| In site/src | |
|-|-|
| rules/ | Conditions and spans of numbers, the reasoning about them, the form's routing and the check on a move, with their proofs |
| text/ | Reading the author's text, and moving its questions |
| paper/ | The form's lines, words and arrows, with their proofs |
| trace/ | Finding a sample interview, and marking its route |
| state/, views/ | The page |

The page uses Stet's look, panes, sortable, undo, uploads, icons, tabs, menus, dialog, toasts, tooltips and shortcuts. Toasts aren't used for Alt+↑ and Alt+↓, since one can't take another's place, and they covered the text. It leaves out two parts that might have fitted:

- **extra/code_view's `CodeField`** doesn't wrap lines, colors only the languages that it knows, and has one kind of mark. Questions are prose, and the trace has to show lines as asked, skipped, current or chosen.
- **filters** has no way to write a range of codes or "skipped", and its `!=` would count someone who was never asked.
