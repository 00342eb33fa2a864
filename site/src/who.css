.email { display: block; font: 400 0.875rem/1.4 var(--font-sans); color: var(--muted-foreground); overflow-wrap: anywhere }
.has-left { width: fit-content }
