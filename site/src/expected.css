.expected { display: block; width: fit-content; padding: 0.1em 0.4em; font-weight: 700; line-height: 1.25; white-space: normal; overflow-wrap: normal; color: #2b1a05; background: var(--gold); border-radius: calc(var(--radius) * 0.6) }
.expected span { white-space: nowrap }
.finish { max-width: none }
