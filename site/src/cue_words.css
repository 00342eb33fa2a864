.progress { max-width: none; padding: 1rem 1.5rem; font-family: var(--font-heading); font-size: 1.35rem; font-weight: 700; color: #2b1a05; background: var(--gold); border-radius: calc(var(--radius) * 1.5) }
.break { max-width: none }
