.route-bar {
  display: grid;
  grid-template-columns: minmax(0, 1fr) auto auto;
  align-items: center;
  gap: 0 0.3rem;
  min-height: var(--route-bar-height);
  padding: 0.4rem 1rem 0;
  border-bottom: 1px solid var(--border);
}

.progress { margin: 0; font-weight: 600; line-height: 1.15; }
nav { grid-column: 1 / -1; display: flex; gap: 2px; padding: 0.4rem 3px 0.5rem; overflow-x: auto; scrollbar-width: thin; scrollbar-color: var(--border) transparent; }

.station {
  flex: none;
  min-width: 1.4rem;
  min-height: 0;
  padding: 0 0.1rem;
  border: 1px solid var(--border);
  border-radius: 1rem;
  color: var(--muted-foreground);
  font: 600 0.7rem/1.3rem var(--font-sans);
  text-align: center;
  transition: background 0.2s;
}

.check { border-radius: 3px; }
.visited { border-color: var(--pen); background: var(--pen); color: white; }
.current { border-color: #b58a00; background: var(--highlighter); color: black; }
.skipped { border-style: dashed; opacity: 0.6; text-decoration: line-through; }

@media print {
  .route-bar { display: none; }
}
