.dial { display: grid; grid-template-columns: 1fr 5.4rem 2.9rem; gap: 0 0.5rem; align-items: center }
.dial input:not([type="range"]) { min-height: 0; height: 1.9rem; font-weight: 600 }
.dial input:invalid { border-color: var(--destructive) }
.dial input[type="range"] { grid-column: 1 / -1; width: 100%; min-height: 1.5rem }
.spin-note { min-height: 2lh; font-size: 0.8rem; color: var(--muted-foreground) }
.spin-note strong { color: var(--amber); white-space: nowrap }
