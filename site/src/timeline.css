.timeline { display: flex; height: 2.5rem; overflow: hidden; border-radius: var(--radius) }
.timeline, .legend { print-color-adjust: exact }
.stretch {
  display: flex;
  flex-basis: 0;
  align-items: center;
  min-width: 0;
  overflow: hidden;
  white-space: nowrap;
  box-shadow: inset -1.5px 0 var(--card);
}
.stretch bdi { padding-inline: 0.75rem; overflow: hidden; font-family: var(--font-heading); text-overflow: ellipsis }

.bride { color: var(--gold); background: light-dark(var(--green), #17654e) }
.size-tiny { background: #f3d3a8 }
.size-small { background: #e8ab6b }
.size-medium { background: #cd7437 }
.size-large { background: #9a3d17 }
.size-grand { background: #68250c }
.lost { background: repeating-linear-gradient(45deg, #57534e 0 3px, #a8a29e 3px 6px) }
.spare { background: repeating-linear-gradient(135deg, var(--border) 0 2px, var(--muted) 2px 6px) }

.legend { display: flex; flex-wrap: wrap; gap: 0.25rem 1.25rem; max-width: none; margin: 0; padding: 0; font-size: 0.875rem; color: var(--muted-foreground) }
.legend li { display: flex; align-items: center; gap: 0.4rem; margin: 0 }
.legend span { width: 0.8rem; height: 0.8rem; border-radius: 0.2rem }
