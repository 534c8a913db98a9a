.weight-key { display: inline-flex; flex-wrap: wrap; justify-content: center; gap: 2px; margin-inline-start: 0.5rem }
.weight-key > span { min-width: 2.1rem; border-radius: 3px; color: light-dark(black, #070b18); font-weight: 600; print-color-adjust: exact }
