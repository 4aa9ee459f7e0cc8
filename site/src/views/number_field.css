/* Its digits are spaced so that each falls in a box. */
input, input:is(:hover, :focus, [aria-invalid]) {
  --gap: calc(var(--box-width) - 1px - 1ch);
  position: absolute;
  inset: 0 auto 0 0;
  width: calc(100% + var(--gap) / 2);
  max-width: none;
  height: 100%;
  min-height: 0;
  padding: 0;
  border: 0;
  outline: 0;
  box-shadow: none;
  background: none;
  color: var(--pen);
  font: 700 max(1rem, 16px) var(--font-script);
  letter-spacing: var(--gap);
  text-align: right;
}

input[aria-invalid="true"] { color: var(--destructive); }
input::selection { background: #3b82f640; color: inherit; }

.rule {
  position: absolute;
  z-index: 1;
  bottom: calc(100% + 5px);
  left: 0;
  width: max-content;
  max-width: 14rem;
  padding: 0.2rem 0.5rem;
  border-radius: 4px;
  background: var(--ink);
  color: white;
  font: 0.8rem/1.3 var(--font-sans);
  pointer-events: none;
}

@media print {
  input, .rule { display: none; }
}
