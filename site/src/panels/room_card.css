.room-card {
  display: grid;
  grid-template-columns: minmax(0, 1fr) auto;
  gap: 0.4rem 0.8rem;
  align-items: center;
  margin: 0 0.6rem 0.6rem;
  overflow-y: auto;
  scrollbar-width: thin;
  padding: 0.7rem 0.9rem;
  border: 1px solid var(--border);
  border-radius: 0.7rem;
}

.address { color: var(--amber); font-size: 0.8rem }
.pad { display: grid; grid-template-columns: repeat(3, auto); gap: 3px }
.up { grid-area: 1 / 2 }
.left { grid-column: 1 }
.pad :not(.up) { grid-row: 2 }

/* Beside the arrows, the words would take so many lines that the card had to scroll. */
@media (max-width: 22rem) {
  .room-card { grid-template-columns: minmax(0, 1fr) }
  .pad { display: flex }
}
