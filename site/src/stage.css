.stage { grid-area: stage; position: relative; overflow: hidden; background: var(--space); container-type: size }
.stage :global(.sky), .frame { position: absolute; inset: 0; width: 100%; height: 100% }
.stage :global(.zoomable-frame) { background: none; border: 0; border-radius: 0 }
.plate { position: relative; width: 100cqmin; height: 100cqmin }
.plate :global(svg) { position: absolute; inset: 0; width: 100%; height: 100% }
