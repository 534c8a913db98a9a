.stage { grid-area: stage; display: grid; grid-template: auto minmax(0, 1fr) / minmax(0, 1fr) }
.toolbar { display: flex; flex-wrap: wrap; gap: 0.4rem; align-items: center; padding: 0.5rem 0.6rem }
.segmented { margin-inline-end: auto }

/* The card is under the picture, and scrolls rather than leave it too little height for a room. */
.scene { display: grid; grid-template: minmax(12rem, 1fr) auto minmax(0, auto) / minmax(0, 1fr) }
.caption { padding: 0.3rem 0.6rem; text-align: center }

@media (max-width: 70rem) {
  .stage { grid-template-rows: none; align-content: start }
  .segmented { flex: 1 0 100% }
  .toolbar button { flex: auto }
}

/* The picture and the card are on the screen together, and so is the toolbar if there's space. */
@media screen and (max-width: 70rem) {
  .visiting { height: clamp(35rem, 100svh - 7rem, 48rem) }
}
