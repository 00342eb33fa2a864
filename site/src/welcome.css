.doorway {
  display: grid;
  gap: 1.5rem 3rem;
  align-content: center;
  align-items: center;
  max-width: 66rem;
  min-height: 100dvh;
  margin-inline: auto;
  padding: 1rem;
}
.greeting { display: grid; gap: 1rem; padding: clamp(1.5rem, 5vw, 3.5rem); font-size: 1.1rem }
.hands { display: flex; align-items: end; gap: 0.6rem; margin-bottom: 1rem; --hand-width: 100% }
.hands > div { flex-basis: 0 }

@media (min-width: 52rem) { .doorway { grid-template-columns: 3fr 2fr } }
