.directory { display: grid; grid-template-columns: repeat(auto-fill, minmax(8rem, 1fr)); margin-inline: -0.4rem }
button { gap: 0; justify-content: start; padding-inline: 0.4rem; font-weight: 400; white-space: nowrap }
span { margin-inline-start: auto }
