.masthead { display: flex; align-items: center; gap: 0.25rem; padding: 0.5rem 1rem; background: #143d34; color: white; }
h1 { display: flex; align-items: center; gap: 0.6rem; margin: 0 auto 0 0; font: 700 1.15rem/1.1 var(--font-paper); }

@media screen {
  .app { display: grid; grid-template: auto minmax(0, 1fr) / minmax(0, 1fr); height: 100dvh; }
}
