.ticket > :global(*) { margin: 0 }
.ticket {
  display: flex;
  flex-direction: row;
  align-items: center;
  gap: clamp(1rem, 4vw, 2.5rem);
  padding: clamp(1rem, 4vw, 2rem);
  border: 2px solid var(--gold);
  --hand-width: clamp(4.5rem, 16vw, 7rem);
}
dl { display: grid; flex: 1; grid-template-columns: repeat(auto-fit, minmax(min(15rem, 100%), 1fr)); gap: 1.25rem 2rem; min-width: 0; margin: 0 }
dl > div { display: grid; align-content: start; gap: 0.2rem }
dt { color: var(--primary-text) }
dd { margin: 0; overflow-wrap: anywhere }
.headline { font-family: var(--font-heading); font-size: clamp(1.6rem, 5vw, 2.4rem); font-weight: 700; line-height: 1.15 }
