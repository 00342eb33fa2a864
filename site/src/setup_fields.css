.size-rows { display: grid; gap: 0.6rem; max-width: none; margin: 0; padding: 0; border: 0 }
.size-row input:not([type=checkbox]) { width: 100% }
.alert { max-width: none }
.size-row {
  display: grid;
  grid-template-columns: auto auto minmax(0, 1fr) 6rem;
  align-items: center;
  gap: 0.6rem;
  --hand-width: 2.25rem;
}
.not-offered > :global(:not(:first-child)) { opacity: 0.55 }
.bride-minutes { max-width: 12rem }
.fields { display: grid; grid-template-columns: repeat(auto-fit, minmax(9rem, 1fr)); gap: 1rem }
@media (max-width: 34rem) { .fields > :global(:first-child) { grid-column: 1 / -1 } }
