.changes { overflow-wrap: anywhere }
.changes ul { display: grid; gap: 0.6rem; margin: 0; padding: 0; list-style: none }
.changes li { margin: 0 }
.name { font-family: var(--font-heading); font-size: 1.15rem; font-weight: 700 }
.change { display: block }
