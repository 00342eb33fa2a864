.stage { display: flex; flex-wrap: wrap; align-items: center; gap: 0.75rem }
.stage > :global(svg) { flex: none; width: 2.5rem; height: 2.5rem; padding: 0.65rem; color: var(--primary-text); background: var(--muted); border-radius: 50% }
.settled > :global(svg) { color: var(--gold); background: var(--green) }
.stage p { display: grid; flex: 1 1 14rem; max-width: none }
.stage > div:empty { display: none }
