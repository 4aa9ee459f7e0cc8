@import "stet/look";

@palette { color: #17594a; gray: warm }

:root {
  --font-paper: Charter, "Bitstream Charter", Cambria, Georgia, "Liberation Serif", serif;
  --font-script: ui-monospace, Menlo, Consolas, "DejaVu Sans Mono", monospace;
  --name-color: light-dark(#0d6b53, #62d2b0);
  --code-color: light-dark(#a8480b, #f2a766);
  --condition-color: light-dark(#8a2d8f, #e2a3e8);
  --pen: #2553d4;
  --highlighter: #ffe97a;
  --route-bar-height: 5rem;
  --desk: light-dark(#ddd6c8, #272522);
}

@page {
  margin: 16mm;
  @bottom-center { content: "Page " counter(page) " of " counter(pages); font: 9pt sans-serif; }
}

/* On the right, a toast would cover the skips. */
.toasts { --toasts-inset: auto auto 1rem 1rem; }

/* Only the preview is printed, and nothing around it may clip it to the size of the window. */
@media print {
  :root { font-size: 14px; }
  :root, body { background: white; }
  body :not(:has(.preview), .preview, .preview *) { display: none !important; }
  body :has(.preview) { display: contents !important; }
}
