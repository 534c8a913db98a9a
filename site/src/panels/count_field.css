.count { grid-column: 1 / -1; display: flex; gap: 0.4rem; align-items: center; margin: -0.3rem 0 0.35rem 1.5rem }
input, button { min-height: 0; height: 1.5rem; padding-inline: 0.45rem; font-size: 0.8rem }
input { width: 3.6rem; font-weight: 600 }
input::placeholder { font-weight: 400 }
input:invalid { border-color: var(--destructive) }
button { font-weight: 400; color: var(--amber); border: 1px solid #f5b94266 }
button[aria-pressed="true"] { color: var(--muted-foreground); background: none; border-color: transparent }

@media (pointer: coarse) {
  input, button { height: 2.2rem }
  input { font-size: 1rem }
}
