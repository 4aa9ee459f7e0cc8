@import "stet/look";

@palette { color: #17594a; gray: warm }

:root {
  --font-paper: Charter, "Bitstream Charter", Cambria, Georgia, "Liberation Serif", serif;
  --desk: light-dark(#ddd6c8, #272522);
}

@page {
  margin: 16mm;
  @bottom-center { content: "Page " counter(page) " of " counter(pages); font: 9pt sans-serif; }
}
