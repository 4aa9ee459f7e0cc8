.editor { display: grid; grid-template: minmax(0, 1fr) auto auto / minmax(0, 1fr); height: 100%; }
.scroller { overflow-y: auto; }
.layers { position: relative; min-height: 100%; --gutter: 3.1rem; }

/* The field and the lines beneath it have to wrap at exactly the same places. */
.lines, textarea {
  font: 0.84rem/1.45rem var(--font-script);
  font-variant-ligatures: none;
  letter-spacing: normal;
  white-space: pre-wrap;
  overflow-wrap: break-word;
  tab-size: 2;
}

.lines { padding-block: 1rem 8rem; }
.line { position: relative; min-height: 1.45rem; padding-inline: var(--gutter) 1rem; scroll-margin: 5rem 0 9rem; }

textarea {
  position: absolute;
  inset: 0;
  width: 100%;
  height: 100%;
  max-height: none;
  padding: 1rem 1rem 0 var(--gutter);
  border: 0;
  border-radius: 0;
  outline: 0;
  box-shadow: none;
  overflow: hidden;
  resize: none;
  field-sizing: fixed;
  background: none;
  color: transparent;
  caret-color: var(--foreground);
}

textarea::selection { color: transparent; background: #3b82f640; }

.gutter {
  position: absolute;
  top: 0.1rem;
  left: 0.7rem;
  min-width: 1.7rem;
  border-radius: 1rem;
  background: var(--muted);
  color: var(--muted-foreground);
  font: 600 0.72rem/1.25rem var(--font-sans);
  text-align: center;
}

.as-heading { font-weight: 700; }
.as-question b { color: var(--name-color); }
.as-answer b { color: var(--code-color); }
.as-condition { color: var(--condition-color); }
.as-note, .as-comment { color: var(--muted-foreground); font-weight: 400; }

.visited { background: light-dark(#1d4ed80d, #6b93ff14); box-shadow: inset 3px 0 var(--pen); }
.visited .gutter { background: var(--pen); color: white; }
.chosen { background: light-dark(#1d4ed829, #6b93ff3d); }
.current { background: light-dark(#ffe97a55, #ffe97a1f); box-shadow: inset 3px 0 #e0b000; }
.current .gutter { background: var(--highlighter); color: black; }
.skipped { opacity: 0.5; }
.skipped.as-condition .typed, .skipped .gutter { text-decoration: line-through; }

.refused { --flag: var(--destructive); }
.doubtful { --flag: #c98a04; }
.refused, .doubtful { background: color-mix(in srgb, var(--flag) 12%, transparent); box-shadow: inset 4px 0 var(--flag); }

.notice { max-height: 11rem; margin: 0; padding: 0.6rem 1rem; overflow-y: auto; border-top: 1px solid var(--border); background: var(--muted); }
.problems { max-height: 11rem; overflow-y: auto; background: light-dark(#fdf4d8, #3a3012); color: var(--foreground); }
.problems.danger, .notice.refusal { background: light-dark(#fde9e6, #42201d); }
.problem { display: flex; gap: 0.6rem; align-items: start; justify-content: start; width: 100%; padding: 0.6rem 1rem; border-top: 1px solid var(--border); border-radius: 0; text-align: start; }
.problem :global(svg) { flex: none; margin-top: 0.15rem; }

/* A phone zooms in on any field whose letters are smaller than this. */
@media (pointer: coarse) {
  .lines, textarea { font-size: 16px; }
}
