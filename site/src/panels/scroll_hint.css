div { display: none }

@media screen and (width > 70rem) {
  div { display: flex; flex: none; height: var(--hint-height); margin-inline: -1.1rem; background: var(--background) }
  .scroll-hint-cover { position: relative; margin-top: calc(-1 * (var(--hint-height) + var(--column-gap))); box-shadow: 0 -1px var(--background) }

  .scroll-hint {
    position: sticky;
    bottom: 0;
    justify-content: center;
    align-items: center;
    gap: 0.3rem;
    margin-top: calc(-1 * var(--column-gap));
    border-top: 1px solid var(--border);
    font-size: 0.78rem;
    color: var(--amber);
  }
}
