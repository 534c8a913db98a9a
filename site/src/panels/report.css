.sum { display: flex; justify-content: space-between; align-items: baseline; padding: 0.6rem 0.9rem; border-radius: 0.6rem; background: var(--card); color: var(--muted-foreground); font-size: 1.1rem }
.sum span { font-size: 0.78rem; text-align: center }
.sum b { display: block; font-size: 1.45rem; line-height: 1.2; color: var(--foreground); font-variant-numeric: tabular-nums }
.verdict, .finding { display: flex; gap: 0.5rem; color: var(--green) }
.verdict :global(svg), .finding :global(svg) { flex: none; margin-top: 0.2em }
.sum .short, .short b, .verdict.short, .finding.short { color: var(--coral) }
.misfits { display: grid; gap: 0.5rem; margin: 0; padding: 0; list-style: none }
.misfits:empty { display: none }
.misfits strong { font-weight: 600 }
.misfits small { display: block; margin-inline-start: 1.15rem; color: var(--muted-foreground) }
