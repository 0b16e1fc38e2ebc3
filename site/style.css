@import "stet/look";

@palette { color: #a3291f; gray: warm }

:root {
  --paper: #f3e6c4;
  --ink: #33261f;
  --red: #a3291f;
  --green: #23503c;
  --frost: #2f5f96;
  --radius: 3px;
  --font-size: 16px;
  --font-sans: "Iowan Old Style", "Palatino Linotype", Palatino, Georgia, "Times New Roman", serif;
  --font-heading: var(--font-sans);
}

/* The packet is as large as it can be while all of it is in the window. */
.bathroom {
  display: grid;
  grid-template-columns: 16.5rem minmax(0, max(30rem, (100dvh - 1.5rem) * 900 / 1050)) 16.5rem;
  align-items: start;
  gap: 1.25rem;
  place-content: center;
  min-height: 100dvh;
  padding: 0.75rem;
  background: #1d4438 url(./tiles.svg);
  color: var(--ink);
}

/* The panels on either side are labels, printed like the packet. */
.label {
  position: relative;
  display: grid;
  gap: 0.5rem;
  padding: 1rem;
  background: var(--paper);
  outline: 3px double var(--red);
  outline-offset: -8px;
  box-shadow: 0 2px 4px #0006, 0 8px 24px #0006;
}

.label h2 {
  margin: 0;
  color: var(--red);
  font-size: 1rem;
  font-weight: bold;
  letter-spacing: 0.16em;
  text-align: center;
  text-transform: uppercase;
}

.hint {
  margin: 0;
  font-size: 0.9rem;
  font-style: italic;
  line-height: 1.25;
  text-align: center;
  text-wrap: balance;
}

.shelf { display: flex; flex-direction: column; gap: 1rem }

.choices { display: flex; gap: 0.35rem }
.choices button { flex: 1; padding-inline: 0.3rem }

.label > button,
.choices > button {
  border: 1px solid #8c7648;
  background: #fbf3da;
  color: var(--ink);

  &:hover:enabled { filter: brightness(1.06) }
  &[aria-pressed="true"] { border-color: var(--green); background: var(--green); color: #fbf3da }
  &.primary { border-color: var(--red); background: var(--red); color: #fbf3da }

  /* It's off, but its count has to be easy to read. */
  &[aria-busy="true"] { background: none; color: var(--red); opacity: 1 }
}

/* In a low window the labels scroll, and the packet stays in view. It's above their shadows. */
@media (width >= 64rem) {
  .bathroom .packet { position: sticky; top: 0.75rem; z-index: 2 }
}

/* With no room at the sides, the labels go below the packet, in the order they're reached for. */
@media (width < 64rem) {
  .bathroom {
    grid-template-columns: repeat(2, minmax(0, 20rem));
    gap: 0.75rem;
    padding: 0.5rem;
  }

  .packet { order: -2; grid-column: 1 / -1; justify-self: center; width: min(100%, 130dvh) }
  .shelf { order: -1; flex-direction: column-reverse; gap: 0.75rem }

  /* The tank leaves the shelf during a stroke. A shorter page could scroll under the hand. */
  .bathroom:has(.in-use) { padding-bottom: 16rem }
}

@media (width <= 40rem) {
  .bathroom { grid-template-columns: minmax(0, 1fr) }
}

.toasts { --toasts-inset: 1rem 1rem auto auto }
