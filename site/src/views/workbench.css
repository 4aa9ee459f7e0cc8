.tools { display: grid; grid-template: auto minmax(0, 1fr) / minmax(0, 1fr); height: 100%; }
.tools :global([role="tablist"]) { margin: 0; padding-inline: 1rem; }
.tools :global([role="tabpanel"]) { display: block; margin: 0; padding: 0; }
.tool { height: 100%; margin: 0; }

@media screen {
  .away { display: none; }
}
