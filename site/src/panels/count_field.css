.count { grid-column: 1 / -1; display: flex; gap: 0.4rem; align-items: center; margin: -0.3rem 0 0.35rem 1.5rem }
input, button { min-height: 0; height: 1.5rem; padding-inline: 0.45rem; font-size: 0.8rem }
input { width: 3.6rem; font-weight: 600 }
input::placeholder { font-weight: 400 }
button { gap: 0.25rem; font-weight: 400; color: var(--muted-foreground); border: 1px solid var(--input) }

/* Whichever of the two applies is lit, and the other is an empty outline. */
input, button { border-style: dashed; background: none }
.applies, button[aria-pressed="true"] { color: var(--amber); background: #f5b94226; border: 1px solid var(--amber) }
input:invalid { border-color: var(--destructive) }

@media (pointer: coarse) {
  input, button { height: 2.2rem }
  input { font-size: 1rem }
}
