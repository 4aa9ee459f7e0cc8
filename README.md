# Paper Questionnaire Writer

This page is for survey teams who interview on paper. You type each question, its coded answers and who should be asked it. The page makes a form to print, and works out its numbers, its "Go to" arrows and its interviewer's check boxes. They stay right when you move a question.

## Make a form

1. **Open the page.** Run `stet run --watch` in this folder, with Node 22.15 or later, and go to http://127.0.0.1:8080. It opens with a Ugandan survey about water and mosquito nets.
2. **Type your survey** under **Write**, in place of that one. The form follows on the right, and **Guide** has a reminder of what you can type.
3. **Try it out** by clicking answers on the form, which traces an interview.
4. **Press Print.** That gives the blank form alone, with no trace or warning on it.

If you type this:

    # Mosquito nets
    Village ___

    nets: Does your household have a mosquito net?
      1 Yes
      2 No

    count: How many does it have?
      ask if nets = 1
      > Ask to see them.
      [__] nets

    fever: Have you had a fever this week?
      1 Yes
      2 No

    slept: Did you sleep under a net before it began?
      ask if nets = 1 and fever = 1
      1 Yes
      2 No

you get this form:

    Mosquito nets
    Village ______________

    Circle one code, or write in the answer. If there is an instruction
    beside it, follow that. Otherwise carry on down the page.

    1   Does your household have a mosquito net?
        1 Yes
        2 No ································· Go to 3 ──┐
    2   How many does it have?                           │
        Ask to see them.                                 │
        □□ nets                                          │
    3   Have you had a fever this week?  ◄───────────────┘
        1 Yes
        2 No ··························· End interview
    3a  Interviewer’s check. Don’t read it aloud. Is this true?
        Code 1 (Yes) is circled at question 1.
        □ Yes
        □ No ··························· End interview
    4   Did you sleep under a net before it began?
        1 Yes
        2 No

    End of interview. Thank the respondent.

A household with no net skips question 2. A Yes at question 3 doesn't settle whether to ask question 4, so check box 3a has the interviewer look back. [The rules](#the-rules) say what else you can type.

## What is proved

These hold for every survey, of any size. The names in brackets say where to find the proofs, under site/src.

1. **Following the skips asks exactly the questions whose conditions hold,** until a code ends the interview, and no question after that. An interviewer who gets an answer to each always reaches the end (`follow` in rules/route.stet).
2. **Every jump goes forward,** to a question or a check box that's on the form, or to the end. No check box just says "Always." or "Never." (rules/form.stet).
3. **No form is worked out from a condition that relies on a later question, on its own question, or on a code or a number that isn't offered,** or from a range that runs from a number to a code (`Survey` in rules/survey.stet).
4. **A code never counts as a number.** A comparison picks just the allowed numbers that it's true of (`Question` in rules/survey.stet).
5. **The form has each question and check box once, in order.** Each code and allowed number has exactly one line that says where to go next, and a check box has its Yes and its No. Each such line has just the skip that was worked out for it, which for an ending leads to the end (paper/layout.stet). Runs of numbers are lowest first, and as long as they can be (`Form.runs`).
6. **Each "Go to" has an arrow that runs unbroken to the place that it names.** No other arrow shares its lane on the way, and each arrow starts at a "Go to" (paper/arrows.stet and paper/finger.stet).
7. **After any move that's made, the text is accepted, and each of its questions is put to just those who were asked it before.** This is checked on every move, by reading both texts afresh, and the check is proved (moves/check.stet).
8. **Any text is either refused or made into a form.** Reading it, looking for warnings and laying out its lines and arrows all finish without crashing, given enough time, memory and stack. So does splitting it into the editor's lines, which loses no character (text/listing.stet).
9. **In an accepted text, there's a warning at each section's condition that applies to no question, and at each code whose label has an arrow** (`warnings` in text/questionnaire.stet).

The proofs take `Condition.holds` as what a condition means, and `Survey.asks` as who should be asked, so they wouldn't catch a mistake in either. `stet prove` notes that it assumes that `Form.runs` returns, which that function's own claims prove.

## What is only tested

The proofs start from the survey as the page has read it, and stop at a list of the form's lines and arrows. The rest is only tested, mostly on generated surveys that are typed as a person would type them. Who should be asked comes from a model that shares no code with the page (text/plans.tests).

- **Reading your text.** Tests check that each line means what its author meant, including sections and endings, and that comments and kinds of space change nothing. They check that a good text is accepted, and that a bad one is refused at the right line, and not made into a form without it.
- **The printed words.** A test follows nothing but those, through every interview of 1,600 small surveys, and through samples of long and tangled ones. Others check that an answer only leads to a check box when it leaves the question in doubt.
- **The form as it's drawn.** Tests follow the arrows that Chromium lays out, and open forms of up to 400 questions. test/printing.py checks that a trace leaves the PDF unchanged. Page breaks were only checked by eye.
- **The rest of moving.** Every move in hundreds of small surveys is compared with the model, to check that no line is lost, and that a condition is added or a move refused just when it has to be.
- **The trace.** It has to show just what an interviewer would fill in. A click on every answer of 600 small surveys is compared with a list of all their interviews.
- **The rest of the warnings.** Tests check their words, the other two kinds, and that no other line gets one.
- **The rest of the page,** such as Undo, saving and files. It isn't proved that drawing, moving or tracing never crashes.

## The rules

### Questions, answers and notes

- **A question** is a one-word name, a colon and its wording. The name isn't printed, and can't be used twice or be "and", "or" or "not". Any line that begins with a word and a colon is a question, even `Date: __/__/____`, unless `___` or digit boxes come next.
- **An answer** is a code and a label, as in `1 Yes`. A line holds one, so `1 Yes 2 No` is a single answer, and no code can be used twice. A question takes one code, or else is written in. There's no "circle all that apply".
- **A blank** is `___` for a line to write on, or `[__]` for a box for each digit. In a question's wording, `___` is printed as typed, and boxes are refused.
- **A note** begins with `>`, and is for the interviewer. It's printed above its question's answers, wherever among them it's typed.
- **The title** begins with `#`. There's just one, at the top, and without it the form is headed "Untitled questionnaire". Blanks and notes above the first question or section are printed under it.
- **A section** begins with `##`, and ends at the next heading. There are no subsections, so a line that begins with three or more # is refused.
- **A comment** begins with `//`, at the start of a line or after a space or a tab, so a web address isn't one. It's never printed, and nothing in it means anything.
- **Unusual spaces** count as ordinary ones anywhere, and are printed as such. They are U+00A0, U+1680, U+2000 to U+200A, U+202F, U+205F and U+3000.

### Numbers

    age: How old are you?
      [__] years
      allow 12-95
      98 Don't know

An uncoded answer with one group of up to nine boxes, and no other blank, is a whole number from 0 to the most that fits. `allow` narrows that range, and is printed beside the boxes as "12 to 95". It has to run from low to high, fit the boxes and stand just under them, with at most a comment between. Codes may follow, and have to be above the whole range. The interviewer writes a number or circles one code.

### Who is asked

A question is for everyone, unless it has a line that begins with `ask if`. That goes under the question and above its answers, and may follow a note, but not a blank line. Under a heading, it applies to every question in the section, along with the question's own. Under a question with no answer lines, it belongs to that question, even if it was meant for the one below. Inside a wording, "ask if" is only wording.

| After `ask if` | Who is asked |
|-|-|
| `source = 1, 3-4` | Those who gave one of these codes or numbers |
| `source != 1` | Those who were asked and gave any other answer, whether a code or a number |
| `age >= 18`, or `<`, `<=`, `>` | Those who gave such a number, and not those who gave a code or weren't asked |
| `price asked`, `price skipped` | Those who were asked that question, or those who weren't |
| `nets = 1 and fever = 1` | Those who meet both |
| `nets = 1 or fever = 1` | Those who meet either, or both |
| `not nets = 1` | Everyone else, including those who weren't asked |

- `not` is taken first, then `and`, and then `or`. Brackets change that order. A condition has at most 50 parts.
- A condition can only name earlier questions, and the codes and numbers that they offer. A range can't run from a number to a code.
- A comparison takes one whole number, which can't be a code. Dates, decimals, sums and comparing two answers are left out. Of a written answer that isn't a number, a condition can only say `asked` or `skipped`.
- On a number question, each comma needs a space after it, so that `5,000` is never read as 5 or 0.
- The page goes by what a condition means, so `age > 17` is the same as `age >= 18`.

### Ending the interview

    consent: May I begin?
      1 Yes
      2 No -> end

Nobody who gives this answer is asked any later question. It's as if each of those also had `not consent = 2` in its condition, without using any of its 50 parts. Any code can be an ending, including one under a number's boxes, and no other line can.

Type `->` or `→`, and then `end` in any case, with or without spaces. It comes last on its line, before any comment, and counts once if it's typed twice. It's never printed. The code has "End interview" beside it, even if nobody will be asked its question, unless that question is the last.

Any other arrow is ordinary text, and so is a skip in words, as in `2 No, go to 3`. Both are printed, and skip nothing.

### Skips and check boxes

- A skip leads to a question, to a check box or to the end of the interview.
- There's a check box wherever the answer just given, with all that it implies, doesn't settle whether a question is asked. It's numbered after the question above it.
- Where all of a question's numbers lead to one place, any skip stands beside the boxes. Otherwise each run of numbers that lead to one place has a line, such as "If 15 to 49", above the codes. With no `allow`, a last run of several numbers reads "If 5001 or more". Only a form with such lines ends its directions with "Where a number has “If” lines under it, follow the one that fits."
- A check box has a statement for each run that it looks for, such as "The number written at question 2 is 15 to 49." The opposite is "No number from 15 to 49 is written at question 2.", which is plainly true if that question was skipped or has a code circled.

### Refusals and warnings

A text that breaks any rule above is refused as a whole, and can't be printed. The page lists its problems by line.

An accepted text may have warnings, which don't change the form or stop it printing. These get one:

- A question that nobody will be asked, because its condition can never hold.
- A section's condition, if the section has no questions.
- An answer or a note that comes after a blank line. It's still part of the question above.
- A code whose label has `->`, `→` or `=>`, apart from its ending and its comment. An arrow on any other line gets none.

### Moving questions

Drag a question or a whole section under **Reorder**, or press Alt+↑ or Alt+↓ in a question's text. After those keys, the question is kept in sight, and just the latest message shows under the text. One Undo takes back all of a move.

A move changes only the order, and never who is asked. A question takes its comments with it, including any just above it, even a commented-out code. If it would be put to more people in its new place, its old section's condition is joined to its own, and the message says so. The joined condition is written with ordinary spaces. Nothing is added otherwise, and nothing is taken away. A move may leave a section empty.

A move is refused in these cases. Where you do mean to change who is asked, cut and paste.

- It would put a condition, including one to be joined, before a question that it names.
- The new section would keep the question from someone who is asked it now.
- It would change the order of a question and an ending, and someone who gives that ending would be asked the question if it came first. The message names the two.
- The joined condition would be too long.

### Tracing an interview

Click any answer on the form, and the route shows in both the form and the text. Clicking a number's boxes or one of its runs takes the lowest number, and you can type another. One outside the range isn't taken, so the answer from before you typed stays, and the page says what's allowed. Enter goes on to the next question.

If the route doesn't reach the answer that you click, earlier answers are chosen in this order of preference:

1. The clicked answer is reached, if any interview reaches it.
2. Each traced number is kept, earliest first, with its question still asked, if some interview has it along with those already kept. A number that has to change becomes the lowest that leads there.
3. Each earlier code is kept, if it can be.
4. A number that no longer shows on the form is only remembered. It comes back if its question does and it fits, but no traced answer is changed for it.

### Keeping your text

The browser keeps one questionnaire at a time. **Download** saves its text as a .txt file, and **Open** reads one back.

## Limits

- **The page needs a web host.** It runs no code on a server, but won't open from a file. It has only been tried in Chromium.
- **Conditions can be too tangled to work out,** since the search gives up after supposing 1,000 answers. What's proved still holds. But the form may get a needless check box, as about 11 of 2,000 generated forms of 300 questions did. A move may add a needless condition or be refused though it's safe, as between two sections whose 48-part conditions mean the same in different words. A click may lose a traced number, or wrongly say that its answer can't be reached.
- **Dozens of arrows merge.** The margin stops widening at eight side by side. Thirty are hard to follow, and sixty merge into a band. The "Go to" words are still right.
- **A question can be taller than a page,** at about 40 codes. It starts a new page, which can leave the last nearly empty, and runs on with no "continued".
- **Some surveys are slow,** since the form is worked out at each keystroke. A huge pasted file freezes the page.

| Work | Time |
|-|-|
| A keystroke in 19, 95 or 304 ordinary questions | 25, 75 or 170 ms |
| A keystroke in 100, 200 or 400 questions that each hang on the last | 0.3, 1.5 or 10 s |
| A keystroke with ten tangled conditions of 48 parts | 2 s |
| A keystroke in 300 questions, of which 150 have only endings | 0.7 s |
| A keystroke with a branch for each of 146 districts | Several seconds |
| A move among 300 questions that have endings | Up to 3 s |
| A click that changes 150 codes to keep 150 numbers | About 1 s |

## The code

The page is written in Stet, whose pages are experimental.

    stet prove --thorough && stet test --thorough --scripts    # needs Chromium and Python 3.10
    stet release    # writes the site to site/dist, for any web host

| In site/src | |
|-|-|
| text/ | Reading the author's text |
| rules/ | Conditions, the reasoning about them, and the form's skips |
| paper/ | The form's lines, words and arrows |
| moves/ | Moving a question or a section, and checking the move |
| trace/ | Finding a sample interview, and showing its route |
| state/, views/ | The page |

In the code, a *reply* is what's said to one question, a *record* is an interview's replies, and the *sheet* is the paper. A code with `-> end` is an *ending*.

The page uses Stet's look, panes, sortable, undo, uploads, icons, tabs, menus, dialog, toasts, tooltips and shortcuts. Toasts aren't used for Alt+↑ and Alt+↓, since they would pile up over the text. It leaves out two parts that might have fitted:

- **extra/code_view's `CodeField`** doesn't wrap lines, colors only the languages that it knows, and has one kind of highlight. Questions are prose, and the trace has to show lines as asked, skipped, current or chosen.
- **filters** has no way to write a range of codes or "skipped", and its `!=` would count someone who was never asked.
