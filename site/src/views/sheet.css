/* The form uses only black and grays, so that it survives a photocopier. */
.sheet {
  --ink: #1b1b19;
  --band: #eeedea;
  --indent: 2.9rem;
  --box-width: 1.4rem;
  max-width: 46rem;
  margin: 0 auto;
  background: white;
  color: var(--ink);
  font: 0.95rem/1.35 var(--font-paper);
  overflow-wrap: anywhere;
  print-color-adjust: exact;
}

p, h2, h3 { margin: 0; }

.cover { display: grid; gap: 0.8rem; margin-bottom: 1rem; }
h2 { font: 700 1.5rem/1.2 var(--font-paper); padding-bottom: 0.5rem; border-bottom: 3px double; }
.directions { font-size: 0.82rem; font-style: italic; }

.block { break-inside: avoid; }
.strip { display: grid; grid-template-columns: minmax(0, 1fr) auto; }

h3 {
  margin-top: 1.3rem;
  padding-bottom: 0.2rem;
  border-bottom: 1.5px solid;
  font: 700 0.78rem/1.3 var(--font-sans);
  letter-spacing: 0.09em;
  text-transform: uppercase;
}

.lead {
  display: grid;
  grid-template-columns: var(--indent) 1fr;
  align-items: baseline;
  margin: 0.6rem 0 0.2rem;
  padding: 0.3rem 0.5rem 0.3rem 0;
  background: var(--band);
  font-weight: 600;
}

.numeral { font: 700 0.9rem var(--font-sans); text-align: center; }
.note { padding: 0.1rem 0 0.1rem var(--indent); font-size: 0.85rem; font-style: italic; }

.answer, .outcome {
  display: flex;
  align-items: center;
  gap: 0.5rem;
  min-height: 1.7rem;
  padding: 0.05rem 0 0.05rem var(--indent);
}

.answer { justify-content: start; width: 100%; border-radius: 4px; font: inherit; color: inherit; text-align: start; }

.code {
  flex: none;
  min-width: 1.5rem;
  margin-left: -0.4rem;
  padding: 0 0.2rem;
  border: 2px solid transparent;
  font: 600 0.85rem/1.25rem var(--font-sans);
  text-align: center;
}

.leader { flex: 1 0 0.75rem; border-top: 1.5px dotted; }

.skip {
  flex: none;
  padding: 0 0.5rem;
  border: 1.5px solid;
  border-radius: 1rem;
  background: white;
  font: 700 0.74rem/1.15rem var(--font-sans);
}

.fill { display: flex; flex-wrap: wrap; align-items: center; gap: 0.3rem 0.5rem; }
.fill:has(.blank) { flex-grow: 6; }
.blank { flex: 1 0 3.5rem; height: 1.4rem; border-bottom: 1px solid; }
.digits { display: flex; flex-wrap: wrap; margin: 0.15rem 0; }
.digits span { width: var(--box-width); height: 1.6rem; margin-right: -1px; border: 1px solid; }

/* These look like a note for the interviewer, and not like a code to circle. */
.allowed, .run { font-size: 0.85rem; font-style: italic; }
.run { margin-left: 1.6rem; }

.boxed { border: solid var(--ink); border-width: 0 1.5px; font: 0.85rem/1.4 var(--font-sans); }
.lead.boxed { margin-bottom: 0; border-top-width: 1.5px; background: none; line-height: 1.3rem; }
.clause { padding: 0.1rem 0.5rem 0.1rem var(--indent); }
.listed span { display: list-item; }
.outcome.last { border-bottom-width: 1.5px; padding-block: 0.3rem; }
.outcome .skip { margin-right: -1.5px; }
.tick { flex: none; width: 1rem; height: 1rem; border: 1.5px solid var(--ink); }

.closing {
  margin-top: 1.2rem;
  padding: 0.5rem;
  border-block: 3px double;
  font-weight: 700;
  text-align: center;
}

@media screen {
  .sheet {
    padding: clamp(0.8rem, 5%, 2.5rem);
    box-shadow: 0 1px 2px #0003, 0 8px 28px #0002;
  }

  /* A sample interview is drawn as if in ballpoint, and is never printed. */
  .block { scroll-margin-block: 1.5rem 3rem; }
  .answer:hover { background: #1d4ed80f; cursor: pointer; }
  label .digits { position: relative; flex-wrap: nowrap; }
  .digits:focus-within { outline: 2px solid var(--pen); outline-offset: 2px; }
  .code { border-radius: 52% 48% 55% 45% / 48% 55% 45% 52%; }
  .answer:hover .code { border-color: #1d4ed855; }
  .visited .lead { background: #dfe8fd; }
  .current .lead, .current .closing { background: var(--highlighter); }
  .skipped :is(p, .answer) { opacity: 0.38; transition: opacity 0.25s; }
  .chosen .answer, .chosen .outcome { color: var(--pen); }
  .chosen .answer .code { border-color: var(--pen); }
  .chosen .leader { border-top: 3px solid; }
  .chosen .skip { border-color: var(--pen); background: var(--pen); color: white; }
  .chosen .tick::after, .chosen .digits span::after { display: block; font: 700 1.3rem/0.6 var(--font-sans); }
  .chosen .tick::after { content: "✓"; }
  .chosen button .digits span::after { content: "~"; line-height: 1.4rem; text-align: center; }
  .chosen .blank { border-bottom-width: 3px; }
}

@media print {
  .sheet { max-width: none; }

  /* An answer that was traced with the keyboard still has the focus, and would be ringed. */
  .answer:focus-visible { outline: none; }
}
