fieldset { display: block; border: 0; padding: 0; margin: 0 }
legend { padding: 0; margin-bottom: 0.2rem; font: 600 1rem var(--font-heading) }
.choice { display: grid; grid-template-columns: 7.5rem minmax(0, 1fr) 4rem; gap: 0.4rem; align-items: center; min-height: 1.55rem }
.choice label { font-weight: 400; white-space: nowrap }
.choice small { font-size: 0.72rem; color: var(--muted-foreground); text-align: end; white-space: nowrap }
.choice:not(:has(:checked)) svg { opacity: 0.3 }
svg { width: 100%; height: 12px }
path { stroke: #56648a; vector-effect: non-scaling-stroke }
path.suits { stroke: white }

@media (pointer: coarse) {
  .choice { min-height: 2.2rem }
}
