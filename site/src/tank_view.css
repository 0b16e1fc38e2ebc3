.reading { display: flex; align-items: center; gap: 0.75rem; padding-inline: 0.5rem }
.reading svg { flex: none; width: 4rem }
.reading p { display: grid; margin: 0; line-height: 1.2 }
.reading span { min-height: 2lh }
.reading strong { color: var(--red); font-size: 1.6rem; font-variant-numeric: lining-nums tabular-nums }
.reading .cold { color: var(--frost) }
