.guide { height: 100%; padding: 0 1rem 2rem; overflow-y: auto; container-type: inline-size; }
h2 { margin: 1.3rem 0 0.4rem; font: 700 1.1rem var(--font-paper); }
dl { display: block; margin: 0 0 1rem; }
.tip { display: grid; gap: 0.3rem 1rem; align-items: baseline; padding-block: 0.3rem; }
dd { margin: 0; }

dt {
  padding: 0.3rem 0.6rem;
  border-radius: 4px;
  background: var(--muted);
  color: var(--foreground);
  font: 0.8rem/1.5 var(--font-script);
  white-space: pre-wrap;
}

@container (width > 30rem) {
  .tip { grid-template-columns: 15.5rem 1fr; }
}
