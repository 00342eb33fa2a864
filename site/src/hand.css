.hand { width: var(--hand-width, 3rem); height: auto; flex: none }
.skin { fill: var(--hand-skin); stroke: var(--hand-edge); stroke-width: 1.2; stroke-linejoin: round }
.solid { fill: var(--hand-henna) }
.line, .dots { fill: none; stroke: var(--hand-henna); stroke-width: 1.5; stroke-linecap: round; stroke-linejoin: round }
.dots { stroke-width: 2.4; stroke-dasharray: 0 5.185 }
