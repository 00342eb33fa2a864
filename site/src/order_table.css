.order :global(td.wrap) { min-width: 0 }
small { display: block; color: var(--muted-foreground) }
input[type=checkbox] { width: 1.35rem; height: 1.35rem }
.time { font-variant-numeric: tabular-nums; font-weight: 600 }

.sitter { display: flex; align-items: center; gap: 0.75rem; padding-block: 0.2rem; --hand-width: 2rem }
.bridal { --hand-skin: var(--green); --hand-edge: var(--gold); --hand-henna: var(--gold) }
.words { display: grid; flex: 1; align-items: center; column-gap: 1rem; min-width: 0; overflow-wrap: anywhere }
.who { font-family: var(--font-heading); font-size: 1.15rem; font-weight: 700 }
.lost { font-weight: 400; font-style: italic; color: var(--muted-foreground) }
.order :global(tr):has(.lost) { --row-background: var(--muted) }
.done { color: var(--muted-foreground); text-decoration: line-through }

@media (max-width: 30rem) { .sitter > :global(svg) { display: none } }
@media (min-width: 40rem) { .words { grid-template-columns: 1fr 1fr } }
