.window { position: relative; overflow: hidden; container-type: size }
.window :global(.zoomable-frame) { background: none; border: 0; border-radius: 0 }
.plate { position: relative; width: 100cqmin; height: 100cqmin }

.window :global(.sky), .frame, .wheel, .plate :global(svg) { position: absolute; inset: 0; width: 100%; height: 100% }
.wheel :global(.segment) { cursor: pointer }
.wheel :global(.segment:hover) { filter: brightness(1.12) }

@media (prefers-reduced-motion: no-preference) {
  .wheel { transition: rotate 0.6s ease-out }
}
