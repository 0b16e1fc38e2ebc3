.bather {
  display: flex;
  flex: 1;
  align-items: center;
  gap: 0.5rem;
  line-height: 1.2;
}

.bather canvas { width: 2.5rem }
.bather div { display: grid; flex: 1 }
.bather span { font-size: 0.9rem }
.bather i { font-size: 0.8rem; color: var(--green) }
