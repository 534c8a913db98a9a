.keeping { grid-column: 1 / -1; outline: none }
.kept-note { font-size: 0.8rem; color: var(--kept) }
.kept-note:not(:empty) { margin-bottom: 0.4rem }
.row { --gap: 0.4rem }
