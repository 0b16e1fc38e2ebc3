.choices { display: flex; gap: 0.35rem }
.choices button { flex: 1; padding-inline: 0.3rem }
