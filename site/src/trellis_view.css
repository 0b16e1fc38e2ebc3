label { display: flex; flex-flow: row; align-items: center; gap: 0; font-weight: normal }
label span { flex: 0 0 4rem }
label input { flex: 1; min-width: 0 }

input[aria-describedby] { width: 100%; border-color: #8c7648; background: #fffaf0; text-align: center }
#complaint { min-height: 1lh; color: var(--red) }
