.picker { max-width: none }
.offers {
  display: grid;
  grid-template-columns: minmax(0, 1fr);
  gap: 0.75rem;
  max-width: none;
  margin: 0;
  padding: 0;
  border: 0;
}
.offer {
  display: flex;
  align-items: center;
  gap: 1rem;
  padding: 0.75rem 1rem;
  background: var(--card);
  border: 1px solid var(--border);
  border-radius: calc(var(--radius) * 1.5);
  cursor: pointer;
  --hand-width: 3.25rem;
}
.offer:hover { border-color: var(--primary-text) }
.offer:has(:checked) { border-color: var(--primary-text); box-shadow: 0 0 0 1px var(--primary-text) }
.offer input { flex: none; margin: 0 }
.about { display: grid; gap: 0.15rem; min-width: 0; overflow-wrap: anywhere }
.about strong { font-family: var(--font-heading); font-size: 1.2rem }

@media (min-width: 48rem) {
  .offers { grid-template-columns: none; grid-auto-flow: column; grid-auto-columns: minmax(0, 1fr) }
  .offer { position: relative; flex-direction: column; gap: 0.75rem; padding-block: 1.25rem; text-align: center; --hand-width: 5rem }
  .offer input { position: absolute; inset-block-start: 1rem; inset-inline-start: 1rem }
}
