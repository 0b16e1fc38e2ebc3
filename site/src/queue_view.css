.bather {
  display: flex;
  flex: 1;
  align-items: center;
  gap: 0.35rem;
  line-height: 1.2;
}

.bather canvas { width: 2.5rem }
.bather div { display: grid; flex: 1 }
.bather span { font-size: 0.9rem }
.bather i { font-size: 0.8rem; color: var(--green) }

.share { display: grid; margin: 0; color: var(--red); font-size: 0.75rem; line-height: 1; text-align: center }
.share b { font-size: 1.15rem; font-variant-numeric: lining-nums tabular-nums }
.share.cold { color: var(--frost) }

.queue :global(ul) { gap: 0.25rem }
.queue :global(li) { gap: 0; padding: 0 0.4rem 0.15rem 0; border-color: #d3bf8f; background: #fbf3da }
.queue :global(li:has(.bathing)) { border-color: var(--red); background: #fbdfc4 }
