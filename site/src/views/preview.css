.refusal {
  align-content: center;
  min-height: var(--route-bar-height);
  margin: 0;
  padding: 0.4rem 1rem;
  border-bottom: 1px solid var(--border);
}

@media screen {
  .preview { display: flex; flex-direction: column; height: 100%; }
  .desk { flex: 1; min-height: 0; padding: clamp(0.4rem, 3%, 1.8rem); overflow-y: auto; background: var(--desk); }
  .stale { opacity: 0.4; transition: opacity 0.3s 0.8s; }
}

@media print {
  .stale { display: none; }
}

@media (prefers-reduced-motion: no-preference) {
  .desk { scroll-behavior: smooth; }
}
