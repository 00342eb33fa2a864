.banner {
  display: flex;
  align-items: center;
  gap: 2rem;
  padding: clamp(1.25rem, 4vw, 2rem) clamp(1.25rem, 4vw, 2.5rem);
  --hand-width: 6rem;
}
.details { display: grid; flex: 1; gap: 0.6rem; min-width: 0 }
.facts { display: flex; max-width: none; flex-wrap: wrap; gap: 0.25rem 1.5rem; margin: 0; padding: 0; list-style: none }
.facts li { display: flex; align-items: center; gap: 0.45rem; margin: 0; overflow-wrap: anywhere }
.facts :global(svg) { flex: none; color: var(--gold) }
.note { font-style: italic; white-space: pre-line; overflow-wrap: anywhere; opacity: 0.9 }
@media print { .banner { padding: 0; --hand-width: 0 } }
.night-body { display: grid; margin-top: 1.5rem; grid-template-columns: minmax(0, 1fr); gap: 1.5rem }
