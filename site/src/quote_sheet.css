.lines { border: 1px solid color-mix(in oklab, var(--hue) 30%, var(--card)); border-radius: var(--radius); overflow: hidden }
.covered { --hue: light-dark(#146c3c, #6fd39a) }
.payable { --hue: light-dark(#8a4b00, #f0b35c) }

h3 {
  display: flex; align-items: center; gap: 0.5rem; padding: 0.5rem 0.875rem; font-size: 0.875rem;
  color: var(--hue); background: color-mix(in oklab, var(--hue) 10%, var(--card));
}

ul { display: grid; gap: 0; margin: 0; padding: 0; list-style: none }
li { display: flex; justify-content: space-between; gap: 1rem; margin: 0; padding: 0.75rem 0.875rem; overflow-wrap: anywhere; break-inside: avoid }
li + li { border-top: 1px solid var(--border) }
small, s { color: var(--muted-foreground); font-weight: 400 }
.reason { margin-top: 0.125rem; font-size: 0.875rem }
.charge { flex: none; font-weight: 600; font-variant-numeric: tabular-nums; text-align: end }
.covered .charge { color: var(--hue) }

.totals { width: min(20rem, 100%); margin-inline-start: auto; padding-inline: 0.875rem }
.total { padding-top: 0.5rem; border-top: 1px solid var(--border) }
.total dt, .total dd { color: var(--foreground); font-size: 1.125rem; font-weight: 650 }

@media (width < 40rem) {
  s { display: block }
}
