.room-card {
  position: absolute;
  grid-row: 2 / 3;
  inset: auto 8.5rem 0.6rem 0.6rem;
  display: grid;
  grid-template-columns: minmax(0, 1fr) auto;
  gap: 0.4rem 0.8rem;
  align-items: center;
  max-width: 36rem;
  padding: 0.7rem 0.9rem;
  border: 1px solid var(--border);
  border-radius: 0.7rem;
  background: #0d1426f0;
}

.address { color: var(--amber); font-size: 0.8rem }
.pad { display: grid; grid-template-columns: repeat(3, auto); gap: 3px }
.up { grid-area: 1 / 2 }
.left { grid-column: 1 }
.pad :not(.up) { grid-row: 2 }

@media (max-width: 70rem) {
  .room-card { position: static; grid-row: auto; max-width: none; margin: 0.6rem }
}
