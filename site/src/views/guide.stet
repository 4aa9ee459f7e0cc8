// How to type a questionnaire.
import widgets/shortcuts { KeyCaps }

pub view Guide() {
  <div class="guide">
    <h2>"Questions"</h2>
    <dl>
      <Tip typed={"nets: Do you have a net?\n  1 Yes\n  2 No"}>
        "Give each question a short name, which isn’t printed, and each answer a code. "
        "You never type a question’s number or a “Go to”."
      </Tip>
      <Tip typed={"  > Ask to see it."}>"A note for the interviewer, under its question."</Tip>
      <Tip typed={"  6 Other ___"}>"Three underscores make a line to write on."</Tip>
      <Tip typed={"born: When were you born?\n  [__] / [__] / [____]"}>
        "With no codes, the answer is written in. Brackets make a box for each digit, "
        "and go on the line below the question."
      </Tip>
    </dl>
    <h2>"Who is asked"</h2>
    <dl>
      <Tip typed="ask if nets = 1">
        "Put this under a question, above its answers. "
        "It can rely on any earlier question, and the codes or numbers that it offers."
      </Tip>
      <Tip typed="ask if source = 1, 3-4">"Any of several codes."</Tip>
      <Tip typed="ask if source != 1">"They were asked, and gave some other answer."</Tip>
      <Tip typed={"ask if price asked\nask if price skipped"}>
        "Whether a question came up at all."
      </Tip>
      <Tip typed="ask if nets = 2 or (children = 1 and not hung = 1)">
        "Combine them with “and”, “or”, “not” and brackets. "
        "Unlike !=, “not” includes people who skipped the question."
      </Tip>
    </dl>
    <Numbers/>
    <Ending/>
    <h2>"The whole form"</h2>
    <dl>
      <Tip typed={"# Water survey\nVillage ___ Date ___"}>
        "The title, and blanks to fill in at the top."
      </Tip>
      <Tip typed={"## Mosquito nets\n  ask if consent = 1"}>
        "A section. Its condition applies to every question in it, along with the question’s own. "
        "It ends at the next heading. There are no subsections, so ### is refused."
      </Tip>
      <Tip typed={"// Ask Grace about this\n1 Yes // check"}>
        "A comment, which isn’t printed. At the end of a line, it needs a space before it."
      </Tip>
    </dl>
    <p>
      "To move the question that you’re typing in, press "
      <KeyCaps keys="alt+up"/>
      " or "
      <KeyCaps keys="alt+down"/>
      ". A move never changes who is asked. "
      "A question that leaves a section takes that section’s condition with it, if it needs to. "
      "To put it in a section that’s for fewer people, cut and paste it."
    </p>
    <p>"Your text is kept in this browser, and is never sent anywhere."</p>
  </div>
}

view Numbers() {
  <h2>"Numbers"</h2>
  <dl>
    <Tip typed={"age: How old is it?\n  [__] months"}>
      "One group of up to nine boxes, with no other blank, is a whole number from 0 up. "
      "Dates and decimals can’t be compared."
    </Tip>
    <Tip typed={"  allow 0-60\n  98 Don’t know"}>
      "“allow” goes just under the boxes, and narrows the range. "
      "Codes may follow, if they’re above all of it. A code never counts as a number."
    </Tip>
    <Tip typed={"ask if age = 0, 24-60, 98\nask if age != 0-11"}>
      "Numbers, ranges and codes, with a space after each comma. Write 5000, and not 5,000. "
      "With !=, a code counts as another answer."
    </Tip>
    <Tip typed="ask if age >= 36">
      "<, <=, > and >= take one number. "
      "They’re false if the question was skipped or a code was circled."
    </Tip>
  </dl>
  <p>
    "Where numbers lead to different places, the form has a line for each run, such as “If 0 to 35”. "
    "To trace one, click the boxes or a run, which takes its lowest number, and type another if you like."
  </p>
}

view Ending() {
  <h2>"Ending the interview"</h2>
  <dl>
    <Tip typed={"consent: May I begin?\n  1 Yes\n  2 No -> end"}>
      "Nobody who gives this answer is asked any later question. "
      "The form says “End interview” beside it, and the mark isn’t printed. "
      "Any code can have it, and no other line. It comes last, before any comment. “→ end” works too. "
      "Any other arrow in a code’s label is printed as typed, skips nothing, and gets a warning."
    </Tip>
  </dl>
  <p>
    "A question can’t be moved past a mark if that would change who is asked. "
    "To do that, cut and paste it."
  </p>
}

view Tip(typed: Str, children: view()) {
  <div class="tip"><dt>{typed}</dt><dd>children()</dd></div>
}
