.welcome {
  display: grid; grid-template-columns: repeat(auto-fit, minmax(min(20rem, 100%), 1fr)); gap: 2rem 4rem;
  align-items: center; align-content: center; max-width: 60rem; min-height: 100dvh; margin-inline: auto; padding: 1.5rem;
}

h1 { font-size: clamp(2rem, 5vw, 3rem); line-height: 1.1 }
p { color: var(--muted-foreground); font-size: 1.0625rem }
