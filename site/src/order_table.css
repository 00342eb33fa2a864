.time { font-variant-numeric: tabular-nums; font-weight: 600 }
.who { font-family: var(--font-heading); font-size: 1.1rem }
.design { display: flex; align-items: center; gap: 0.75rem; padding-block: 0.15rem; --hand-width: 1.9rem }
.design small { display: block; color: var(--muted-foreground) }
.bridal { --hand-skin: var(--green); --hand-edge: var(--gold); --hand-henna: var(--gold) }
.done { color: var(--muted-foreground); text-decoration: line-through }
input[type=checkbox] { width: 1.35rem; height: 1.35rem }
