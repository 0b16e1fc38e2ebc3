@import "stet/look";

@palette { color: #a3291f; gray: warm }

:root {
  --paper: #f3e6c4;
  --ink: #33261f;
  --red: #a3291f;
  --green: #23503c;
  --frost: #2f5f96;
  --radius: 3px;
  --font-size: 16px;
  --font-sans: "Iowan Old Style", "Palatino Linotype", Palatino, Georgia, "Times New Roman", serif;
  --font-heading: var(--font-sans);
}

/* The packet is as large as it can be while all of it is in the window. */
.bathroom {
  display: grid;
  grid-template-columns: minmax(0, max(30rem, (100dvh - 1.5rem) * 900 / 1050));
  place-content: center;
  min-height: 100dvh;
  padding: 0.75rem;
  background: #1d4438 url(./tiles.svg);
  color: var(--ink);
}
