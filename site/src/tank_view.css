.reading { display: flex; align-items: center; gap: 0.75rem; padding-inline: 0.5rem }
.reading svg { flex: none; width: 4rem }
.reading p { display: grid; margin: 0; line-height: 1.2 }
.reading span { min-height: 2lh }
.reading strong { color: var(--red); font-size: 1.6rem; font-variant-numeric: lining-nums tabular-nums }
.reading .cold { color: var(--frost) }

/* It's as tall as the hint whose place it takes. */
.tank button { min-height: 3.375rem }

/* During a stroke, the tank stays in view however the page is scrolled. */
.tank.in-use { position: sticky; top: 0.75rem; z-index: 1 }

@media (width < 64rem) {
  .tank.in-use {
    position: fixed;
    inset: auto 0 0;
    display: flex;
    align-items: center;
    justify-content: center;
    padding: 0.75rem 1rem;
  }

  .in-use h2,
  .in-use .hint { display: none }
  .in-use .reading { flex: 0 1 20rem; padding: 0 }
  .in-use .reading svg { width: 2.25rem }
  .in-use .reading span { min-height: 0 }
}

/* A phone on its side has room only beside the picture. */
@media (width < 64rem) and (orientation: landscape) {
  .tank.in-use { left: auto; display: grid; width: max(8rem, (100vw - 130dvh) / 2); text-align: center }
  .in-use .reading svg { display: none }
  .in-use .reading span { min-height: 3lh }
}
