.masthead { display: flex; align-items: center; gap: 0.25rem; padding: 0.5rem 1rem; background: #143d34; }
h1 { display: flex; align-items: center; gap: 0.6rem; margin: 0 auto 0 0; font: 700 1.15rem/1.1 var(--font-paper); }
h1, .ghost { color: white; }
.ghost:hover, .ghost[aria-expanded="true"] { background: #fff2; }
.print { margin-left: 0.4rem; border-color: transparent; background: var(--highlighter); color: #143d34; font-weight: 700; }
button:focus-visible { outline-color: white; }

@media (width < 34rem) {
  .masthead { gap: 0; padding-inline: 0.7rem; }
  .masthead > :global(button) { min-width: 0; width: 2.3rem; padding-inline: 0; }
  h1 { font-size: 0.85rem; }
  h1 :global(svg) { display: none; }
}
