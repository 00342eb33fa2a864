.night-cards {
  display: grid;
  grid-template-columns: repeat(auto-fill, minmax(min(24rem, 100%), 1fr));
  gap: 1rem;
  max-width: none;
  padding: 0;
  list-style: none;
}
.night-cards li { display: grid; margin: 0 }
.night-cards a { display: flex; align-items: center; gap: 1rem; padding: 1.5rem; text-decoration: none; --hand-width: 4rem }
.night-cards a:hover { box-shadow: 0 0 0 2px var(--gold) }
.night-cards a > div { display: grid; flex: 1; gap: 0.4rem }
.night-cards h3 { font-size: 1.5rem }
.own-turn { font-weight: 600; color: var(--gold) }
