# Reviews

## 2027-01-08, of 820cba8

I tried the built page in Chromium, and found three bugs. `<U+00A0>` and the like stand for that one character.

### Bugs, worst first

**1. A space that doesn't break, between "ask" and "if", makes the whole text invisible.** Paste this, or open a file that has such a line. Text from a word processor often has that space.

    nets: Do you have a net?
      1 Yes
      2 No

    hung: Is it hung?
      ask<U+00A0>if nets = 1
      1 Yes
      2 No

- *Right:* the text shows and can be edited. The page accepts the line, and makes the right form from it.
- *Seen:* a panic, "the line was told by this". The page says "Something went wrong.", and the Write pane is blank, with nothing to say which line is at fault. The text has been saved, so it's the same after a reload, when Undo is gone too. With `// ask if unsure` at the end of that line, the panic is "range out of bounds".

**2. With some kinds of space, the end mark is printed and ends nothing.** U+202F is the narrow space that doesn't break, and looks like any other.

    consent: May I begin?
      1 Yes
      2 No<U+202F>→<U+202F>end

    age: How old are you?

- *Right:* "No", with "End interview". The ticket allows spaces around the arrow, and says that the mark never reaches the paper and that whoever circles the code is never sent on.
- *Seen:* the code reads "No → end" and has no skip, so someone who refused goes on to question 2. There's no warning. `2 No -> end<U+3000>` does the same. `1 Yes<U+202F>// secret` prints its comment, though README.md says of comments that "a space that doesn't break counts too".

**3. A later click drops a traced number that could have led there.** This is only on screen. Click Borehole, type 25 at question 2, and click Yes at question 3.

    source: Where from?
      1 Tap
      2 Borehole
      3 River

    trip: How long?
      ask if source != 1
      [___] minutes

    boil: Do you boil it?
      ask if source != 2
      1 Yes
      2 No

- *Right:* question 1 changes to River, and the 25 stays. README.md says that a click "keeps your number if it can lead there, even if an earlier code has to change".
- *Seen:* question 1 changes to Tap, question 2 is skipped, and its boxes are empty.

### For the owner to decide

The first four are accepted with no warning, and can send the wrong people to a question.

1. **Should a near miss of the mark get a warning?** `2 No -> End interview`, `2 No -> end.`, `2 No => end` and `2 No -> end// refused` are ordinary text, as the ticket and README.md say. So they're printed, and have no skip. The first looks almost right on paper.
2. **Should any line that begins with one word and a colon be a question?** Under a question with `ask if consent = 1`, the line `Date: __/__/____` becomes a new question for everyone, worded "\_\_/\_\_/\_\_\_\_", and those who refused get a "Go to" that leads there. So does `Amount: UGX ______`. `Probe: any kind of net?` also takes the codes below it. On the cover, `District: Gulu` becomes question 1.
3. **Should an "ask if" under a question with no answer lines get a warning,** when the next question follows with no blank line? It goes to the question above, as README.md says, even if it was meant for the one below.
4. **Should "ask if" in a question's wording get a warning?** `hung: Is it hung? ask if nets = 1` is printed whole, and asked of everyone.
5. **Should a note stay where it's typed?** `> Thank them and leave.` under `2 No` is printed above all the codes, where it seems to be for everyone.
6. **Should the form wait for a pause in the typing?** Pasting a chain of questions that each hang on the last froze the page for 3 s at 200 questions, 17 s at 400 and 110 s at 800.

### What I tried

- The ticket's seven cases, which all pass.
- 2,100 generated surveys of up to seven questions, with marks, numbers and sections, against a model of my own. I followed the printed words through every interview, and again after each of 3,400 moves, and compared the warnings and whether 6,500 clicked answers could be reached. Nothing differed.
- 4,250 texts with stray signs, spaces, emoji and control characters. Bug 1 was the only panic.
- Dragging sections and questions past marks, Undo and Redo, replacing the text and getting it back, a reload, and two tabs. A file with a byte order mark and CRLF opens, and UTF-16 and Windows-1252 are refused. Nothing was lost.
- A household roster of 206 questions (under a second for a keystroke, a click or a move), 2,000 marked questions, 2,000 codes, 19-digit codes, and long labels and rows of boxes in the print layout.
- README.md's limits on tangled moves, sixty arrows and opening from a file, which are as it says. I didn't look at page breaks, or try another browser.
