@import "stet/look";

@palette { color: #f5b942; gray: cool }

:root {
  /* The page is always dark, except on paper. */
  --background: light-dark(white, #0d1426);
  --card: light-dark(#f3f5fa, #151e36);
  --popover: var(--card);
  --muted: light-dark(#f3f5fa, #1c2744);
  --secondary: light-dark(#f3f5fa, #1c2744);
  --border: light-dark(#d5dae6, #26314f);
  --space: #070b18;
  --amber: light-dark(#7a4f00, #f5b942);
  --coral: light-dark(#b0261a, #ff9d8a);
  --green: light-dark(#17693a, #8fe0a8);
  --kept: light-dark(#a3127a, #ff6ad5);
  --font-size: 14px;
  --font-heading: "Iowan Old Style", "Palatino Linotype", Palatino, Georgia, serif;
}

@media screen {
  :root { color-scheme: dark }
}

main { padding: 0; max-width: none }
h1, h2, p { margin: 0 }
h1 { font-size: 1.4rem; line-height: 1.2 }
h2 { font: 600 1.05rem / 1.3 var(--font-heading) }

.workbench {
  display: grid;
  grid-template: "header stage report" auto "dials stage report" auto "parts stage report" minmax(0, 1fr) / 19.5rem minmax(0, 1fr) 18.5rem;
  height: max(100dvh - 3.5rem, 36rem);
  border-bottom: 1px solid var(--border);
}

.workbench > header { grid-area: header; padding: 1rem 1.1rem 0.6rem }

.dials, .parts, .report {
  display: flex;
  flex-direction: column;
  --column-gap: 0.55rem;
  gap: var(--column-gap);
  padding: 0.3rem 1.1rem 1rem;
  overflow-y: auto;
  scrollbar-width: thin;
}

.dials { grid-area: dials; gap: 0.3rem; padding-bottom: 0.5rem; overflow: visible }
.parts { grid-area: parts }
.report { grid-area: report; --column-gap: 0.35rem; padding-top: 1.2rem }

/* Here the columns scroll, and the hint that says so takes the place of their padding. */
@media screen and (width > 70rem) {
  .parts, .report { --hint-height: 1.3rem; padding-bottom: 0; scroll-padding-bottom: 2rem }
}

.facts { display: grid; grid-template-columns: auto auto; gap: 0.2rem 1rem; margin: 0 }
.facts dt { font-size: inherit; color: var(--muted-foreground); font-weight: 400 }
.facts dd { margin: 0; text-align: end; font-variant-numeric: tabular-nums }

.swatch { flex: none; display: inline-block; width: 0.7rem; height: 0.7rem; margin-inline-end: 0.45rem; border-radius: 3px }

.report h2:not(:first-child) { margin-top: 0.6rem }
.report > footer { display: grid; gap: 0.5rem; margin-top: auto; padding-top: 0.2rem }
.button-row { display: flex; gap: 0.3rem }
.button-row > * { flex: auto }

.short { color: var(--coral) }
.toasts { --toasts-inset: auto 1rem 0.5rem auto }

.ledger { display: grid; grid-template-columns: minmax(0, 1fr); gap: 0.6rem; max-width: 70rem; margin: 0 auto; padding: 1.1rem 1.1rem 1.6rem }
.tally { display: flex; flex-wrap: wrap; gap: 0.1rem 1rem }

@media (max-width: 70rem) {
  .workbench {
    grid-template: "header stage" auto "dials stage" auto "parts stage" auto "parts report" 1fr / 19.5rem minmax(0, 1fr);
    height: auto;
  }
}

@media (max-width: 46rem) {
  .workbench { grid-template: "header" "stage" "dials" "report" "parts" / minmax(0, 1fr) }
}
