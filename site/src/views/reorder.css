.reorder { height: 100%; padding: 1rem; overflow-y: auto; container-type: inline-size; }
.reorder > p { margin: 0 0 0.8rem; }
.reorder :global(ul) { gap: 3px; }
.reorder :global(li) { min-width: 0; padding-block: 0.15rem; }
.reorder :global(li:has(.section)) { border-color: transparent; background: var(--muted); }

.item { display: flex; flex: 1; align-items: baseline; gap: 0.6rem; contain: inline-size; }
.position { flex: none; min-width: 1.2rem; text-align: end; }
.name, .wording, .condition { overflow: hidden; text-overflow: ellipsis; white-space: nowrap; }
.name { flex: none; width: 4.8rem; color: var(--name-color); font: 700 0.78rem var(--font-script); }
.wording { flex: 1; }
.condition { max-width: 35%; color: var(--condition-color); font: 0.75rem var(--font-script); }
.section .wording { font-size: 0.75rem; font-weight: 700; letter-spacing: 0.08em; text-transform: uppercase; }

@container (width < 28rem) {
  .item:not(.section) .condition { display: none; }
}
