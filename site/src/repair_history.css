.history { display: grid; gap: 0; margin: 0; padding: 0; list-style: none }
li { position: relative; display: grid; margin: 0 0 0 0.25rem; padding: 0 0 1rem 1.125rem; border-left: 2px solid var(--border) }
li:last-child { padding-bottom: 0; border-color: transparent }
li::before {
  content: ""; position: absolute; top: 0.4rem; left: -1px; translate: -50%; width: 0.5rem; height: 0.5rem;
  border-radius: 50%; background: var(--primary); outline: 0.4rem solid var(--card);
}
small { color: var(--muted-foreground) }
p { margin-top: 0.375rem; padding: 0.5rem 0.75rem; border-radius: var(--radius); background: var(--muted) }
