.naming { flex: 1 1 15rem; display: flex; gap: 0.4rem; align-items: center }
input { flex: 1; width: 0; min-height: 0; height: 1.625rem; padding-block: 0 }
p { flex: 1 0 100%; font-size: 0.8rem }

/* It stays on the page while it's empty, so that a screen reader hears it change. */
p:empty { position: absolute }

@media (pointer: coarse) {
  input { height: 2.2rem; font-size: 1rem }
}
