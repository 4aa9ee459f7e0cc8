# Reviews

The four bugs below have been fixed. Of the questions, 1, 7 and 8 now get a warning. The owner has settled the rest as they stand, and README.md's limits give them.

## 2027-01-08, of 820cba8

I tried the built page in Chromium, and found three bugs. `<U+00A0>` and the like stand for that one character.

### Bugs, worst first

**1. A space that doesn't break, between "ask" and "if", makes the whole text invisible.** Paste this, or open a file that has such a line. Text from a word processor often has that space.

    nets: Do you have a net?
      1 Yes
      2 No

    hung: Is it hung?
      ask<U+00A0>if nets = 1
      1 Yes
      2 No

- *Right:* the text shows and can be edited. The page accepts the line, and makes the right form from it.
- *Seen:* a panic, "the line was told by this". The page says "Something went wrong.", and the Write pane is blank, with nothing to say which line is at fault. The text has been saved, so it's the same after a reload, when Undo is gone too. With `// ask if unsure` at the end of that line, the panic is "range out of bounds".

**2. With some kinds of space, the end mark is printed and ends nothing.** U+202F is the narrow space that doesn't break, and looks like any other.

    consent: May I begin?
      1 Yes
      2 No<U+202F>→<U+202F>end

    age: How old are you?

- *Right:* "No", with "End interview". The ticket allows spaces around the arrow, and says that the mark never reaches the paper and that whoever circles the code is never sent on.
- *Seen:* the code reads "No → end" and has no skip, so someone who refused goes on to question 2. There's no warning. `2 No -> end<U+3000>` does the same. `1 Yes<U+202F>// secret` prints its comment, though README.md says of comments that "a space that doesn't break counts too".

**3. A later click drops a traced number that could have led there.** This is only on screen. Click Borehole, type 25 at question 2, and click Yes at question 3.

    source: Where from?
      1 Tap
      2 Borehole
      3 River

    trip: How long?
      ask if source != 1
      [___] minutes

    boil: Do you boil it?
      ask if source != 2
      1 Yes
      2 No

- *Right:* question 1 changes to River, and the 25 stays. README.md says that a click "keeps your number if it can lead there, even if an earlier code has to change".
- *Seen:* question 1 changes to Tap, question 2 is skipped, and its boxes are empty.

### For the owner to decide

The first four are accepted with no warning, and can send the wrong people to a question.

1. **Should a near miss of the mark get a warning?** `2 No -> End interview`, `2 No -> end.`, `2 No => end` and `2 No -> end// refused` are ordinary text, as the ticket and README.md say. So they're printed, and have no skip. The first looks almost right on paper.
2. **Should any line that begins with one word and a colon be a question?** Under a question with `ask if consent = 1`, the line `Date: __/__/____` becomes a new question for everyone, worded "\_\_/\_\_/\_\_\_\_", and those who refused get a "Go to" that leads there. So does `Amount: UGX ______`. `Probe: any kind of net?` also takes the codes below it. On the cover, `District: Gulu` becomes question 1.
3. **Should an "ask if" under a question with no answer lines get a warning,** when the next question follows with no blank line? It goes to the question above, as README.md says, even if it was meant for the one below.
4. **Should "ask if" in a question's wording get a warning?** `hung: Is it hung? ask if nets = 1` is printed whole, and asked of everyone.
5. **Should a note stay where it's typed?** `> Thank them and leave.` under `2 No` is printed above all the codes, where it seems to be for everyone.
6. **Should the form wait for a pause in the typing?** Pasting a chain of questions that each hang on the last froze the page for 3 s at 200 questions, 17 s at 400 and 110 s at 800.

### What I tried

- The ticket's seven cases, which all pass.
- 2,100 generated surveys of up to seven questions, with marks, numbers and sections, against a model of my own. I followed the printed words through every interview, and again after each of 3,400 moves, and compared the warnings and whether 6,500 clicked answers could be reached. Nothing differed.
- 4,250 texts with stray signs, spaces, emoji and control characters. Bug 1 was the only panic.
- Dragging sections and questions past marks, Undo and Redo, replacing the text and getting it back, a reload, and two tabs. A file with a byte order mark and CRLF opens, and UTF-16 and Windows-1252 are refused. Nothing was lost.
- A household roster of 206 questions (under a second for a keystroke, a click or a move), 2,000 marked questions, 2,000 codes, 19-digit codes, and long labels and rows of boxes in the print layout.
- README.md's limits on tangled moves, sixty arrows and opening from a file, which are as it says. I didn't look at page breaks, or try another browser.

## 2027-01-08, a second review, of a4cabcc

The code hasn't changed, so the three bugs above still stand. I tried the built page in Chromium, where the first review didn't, and found one more. It's only on screen, and I saw no wrong skip on paper.

### The bug

**4. With two traced numbers, a later click overwrites one, though both could have stayed.** Click "A man", type 25 at question 2 and 1 at question 3, and click Yes at question 4.

    head: Who heads the household?
      1 A man
      2 A woman
      3 A child

    age: How old are you?
      [__] years

    kids: How many children live here?
      [__] children

    visit: May we visit?
      ask if (head = 1 and age >= 60) or (head = 2 and kids >= 3) or head = 3
      1 Yes
      2 No

- *Right:* question 1 changes to "A child", and the 25 and the 1 stay. Given by hand, those answers reach question 4. README.md says that a click "keeps your number if it can lead there, even if an earlier code has to change".
- *Seen:* question 1 stays at "A man", and the 25 becomes 60. Unlike in bug 3, the number's question is still asked.
- *Without `or head = 3`,* the 25 becomes 60 too, and the 1 stays. README.md says "Where one of two numbers has to change, the earlier is kept", which would give "A woman", 25 and 3.

### For the owner to decide

The first three are accepted with no warning.

7. **Should a condition on a section with no questions get a warning?** With `## Part B`, `ask if consent = 1` and then `## Nets`, both headings are printed, but the condition applies to nothing. Those who refused are asked about nets. It's a likely thing to type once `###` has been refused.
8. **Should a skip that's typed by hand get a warning?** `2 No -> go to 3` is ordinary text, as the ticket says. So it's printed beside the code, where an interviewer would follow it, but the page and its trace carry on to the next question.
9. **Should a line that only looks like one code get a warning?** `1 Yes   2 No` is the single code 1, so a question with `ask if` on code 1 is put to everyone. `20 litre jerrycans [__]` is the code 20, and not a number.
10. **Should a code that's commented out stay with its question?** If `// 8 Don't know` is a question's last line, and no blank line follows, it moves with the question below. Taking off the `//` could then give the code to another question.
11. **Should "Limits" name two more slow cases?** A question with 146 districts, and one with 15 sub-counties for each, takes 13 s to paste and 3.7 s for a keystroke. With 40 districts of 10, a keystroke takes 0.2 s. A data file of 50,000 lines that's pasted by mistake freezes the page for 22 s, and for 26 s after a reload.

### What I tried

- Printing to PDF from each tab, at four widths, with a menu or the dialog open, scrolled, and with the divider at either end. The file was always the same. I looked at the page breaks of the example and of a question with 45 codes, and at the form at a phone's width.
- 2,980 moves by keyboard in 596 untidy texts, with comments anywhere, empty sections, repeated headings, marks, and names such as `asked` and `end`. There was no panic, no line or comment was lost, and each text was still accepted.
- Undo in the middle of a drag, the browser's own Undo after a move, typing through an input method, and Alt+↑ among emoji. The colored lines took the same height as the field at 19 widths, with tabs, Arabic and Amharic.
- Full storage, which the page reports, a frozen tab, going Back to a tab after another had changed the text, and reloading with odd characters. Nothing was lost without a warning.
- Birth histories and rosters of up to 147 questions, with conditions over 20 people. Each answer that I clicked was reached, and a keystroke, a click or a move took under a second.
- Download gave the exact text. With a title of over 300 bytes, headless Chromium saved no file. I don't count that, since a browser with a window may ask for another name. I didn't try another browser.
