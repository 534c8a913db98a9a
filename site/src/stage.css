.stage { grid-area: stage; position: relative; display: grid; grid-template: auto minmax(0, 1fr) auto / minmax(0, 1fr) }
.toolbar { display: flex; flex-wrap: wrap; gap: 0.4rem; align-items: center; padding: 0.5rem 0.6rem }
.segmented { margin-inline-end: auto }
.caption { padding: 0.3rem 0.6rem; text-align: center }

@media (max-width: 70rem) {
  .stage { grid-template-rows: none; align-content: start }
  .segmented { flex: 1 0 100% }
  .toolbar button { flex: auto }
}
