.board { display: grid; grid-template-columns: repeat(auto-fit, minmax(14rem, 1fr)); gap: 0.75rem }
.lane {
  display: flex; flex-direction: column; gap: 0.5rem; padding: 0.625rem;
  border-top: 3px solid var(--stage); border-radius: var(--radius); background: var(--muted);
}
.lane > h2, .lane > p { padding: 0.25rem 0.375rem }
h2 { display: flex; justify-content: space-between; font-size: 0.875rem }
.count { color: var(--stage) }

.ticket { display: grid; padding: 0.75rem; overflow-wrap: anywhere }
.ticket > h3, .ticket > small, .foot { margin-block: 0 }
.ticket p { margin-block: 0.5rem }
small { color: var(--muted-foreground) }
.foot { display: flex; align-items: baseline; justify-content: space-between; gap: 0.5rem }
.badge { justify-self: start; margin-bottom: 0.5rem }
