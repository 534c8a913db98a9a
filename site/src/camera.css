.window { position: relative; overflow: hidden; border-radius: 0.7rem; background: var(--space); container-type: size }
.window :global(.zoomable-frame) { background: none; border: 0; border-radius: 0 }
.plate { position: relative; width: 100cqmin; height: 100cqmin }

/* A room is about twice as long as it's high, so it can be as close in a window that's wide and low. */
.visiting .plate { width: min(100cqw, 200cqh); height: min(100cqw, 200cqh) }

.window :global(.sky), .frame, .wheel, .growth, .plate :global(svg) {
  position: absolute;
  inset: 0;
  width: 100%;
  height: 100%;
}

.wheel :global(.segment) { cursor: pointer }
.wheel :global(.segment:hover) { opacity: 0.85 }

.turning { animation: turn linear infinite }
@keyframes turn { to { transform: rotate(1turn) } }
@keyframes grow { from { clip-path: circle(6%) } to { clip-path: circle(50%) } }

@media (prefers-reduced-motion: no-preference) {
  .wheel { transition: rotate 0.6s ease-out }
  .growth { animation: grow 0.7s ease-out }
}

@media (max-width: 70rem) {
  /* A narrow window is taller than it's wide, or its zoom buttons would cover some beds. */
  .window { width: 100%; aspect-ratio: 1; min-height: min(28rem, 120vw, 85dvh); max-height: 85dvh }
}

@media screen {
  .window.visiting { aspect-ratio: auto; min-height: 0; max-height: none }
}

/* The callouts would be too small to read, and the table of decks has the same figures. */
@container (max-width: 28rem) {
  .plate :global(.callout) { display: none }
}
