.order-section { display: grid; grid-template-columns: minmax(0, 1fr); gap: 0.5rem; margin: 0; padding: 0; border: 0 }
.order-section h2 { margin: 0 }
.stats > div { padding-top: 0; border: 0 }
