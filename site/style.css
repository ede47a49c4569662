@import "stet/look";

/* Tailwind is here only so that layouts.css can name media queries. It adds no styles. */
@import "tailwindcss/theme" layer(theme);
@import "./layouts.css";

@palette { color: #a8322a; gray: warm }

:root {
  /* Print follows the browser's default font, until the page would be under 20rem wide. */
  font-size: min(1rem, max(16px, 5vw));

  --ink: #2b2833;
  --paper: #fbf5e4;
  --baize: #1f3d38;
  --brass: #e3b955;
  --red-tape: #a8322a;
  --midnight: #35407f;
  --radius: 4px;
  --font-heading: Georgia, "Liberation Serif", "Times New Roman", serif;
  --font-sans: "Helvetica Neue", Arial, "Liberation Sans", sans-serif;
  --font-typed: "Courier New", "Liberation Mono", monospace;
}

dialog.confirm { border-top: 6px solid var(--red-tape); background: var(--paper) }
dialog.confirm h2 { font: 700 1.5rem var(--font-heading) }

@media (prefers-reduced-motion: reduce) {
  *, ::before, ::after { animation-duration: 0s !important; transition-duration: 0s !important }
}
