.now { display: flex; flex-flow: row wrap; align-items: center; gap: 1rem 1.5rem; border: 2px solid var(--gold); --hand-width: 4.5rem }
.now > :global(*) { margin: 0 }
.about { display: grid; flex: 100 1 10rem; gap: 0.15rem; overflow-wrap: anywhere }
.about :global(h2) { margin: 0; font-size: 2rem }
.eyebrow { color: var(--primary-text) }
button { flex-grow: 1; max-width: none; min-height: 3.25rem; padding-inline: 1.5rem; font-size: 1.1rem }
