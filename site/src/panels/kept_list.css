.kept-rooms { outline: none }
.kept-rooms:not(:has(li)) { margin-top: -0.35rem }
header { display: flex; justify-content: space-between; align-items: center; margin: 0.6rem 0 0.2rem }
ul { margin: 0 -0.4rem; padding: 0; list-style: none }
li { display: flex; align-items: center; margin: 0 }
.visit { flex: 1; gap: 0; justify-content: start; height: auto; padding: 0.15rem 0.4rem; font-weight: 400; text-align: start; white-space: normal }
.visit:disabled { opacity: 1; color: var(--muted-foreground) }
