@import "stet/look";

@palette { color: #1f6f5c; gray: warm }

:root {
  --font-heading: "Iowan Old Style", "Palatino Linotype", Palatino, Georgia, serif;
  --font-size: 14px;
  --paper: light-dark(#f4eee3, #1c1a17);
  --felt: #27514a;
  --oak: #b07c48;
  --dark-oak: #8a5a2e;
  --birch: #f2dcae;
  --highlight: #c9501a;
}

/* On a wide screen the page fills the window, and each column scrolls by itself. */
.app {
  display: grid;
  grid-template: auto minmax(0, 1fr) / minmax(0, 1fr);
  height: 100dvh;
}

.top-bar {
  display: grid;
  grid-template-columns: 1fr auto 1fr;
  align-items: center;
  gap: 0 1rem;
  min-height: 54px;
  padding-inline: 16px;
  border-bottom: 1px solid var(--border);
}

.top-bar h1 {
  display: flex;
  align-items: center;
  gap: 8px;
  margin: 0;
  font-size: 1.2rem;
  white-space: nowrap;
}

.top-bar h1 svg { color: var(--primary-text); }

.top-bar .tools {
  grid-column: 3;
  display: flex;
  justify-content: end;
  gap: 2px;
}

.top-bar [role="tablist"] {
  align-self: stretch;
  gap: 24px;
  border: 0;
  box-shadow: none;
}

.top-bar [role="tab"] {
  height: auto;
  font-size: 1.05rem;
}

.step-number {
  width: 1.5em;
  border-radius: 50%;
  background: var(--muted);
  font-size: 0.85rem;
  line-height: 1.5;
  text-align: center;
}

[aria-selected="true"] .step-number {
  background: var(--primary);
  color: var(--primary-foreground);
}

main > [role="tabpanel"] {
  height: 100%;
  margin: 0;
  padding: 0;
}

.making {
  height: 100%;
  display: grid;
  grid-template: minmax(0, 1fr) / 320px minmax(0, 1fr);
}

.arrange {
  height: 100%;
  display: grid;
  grid-template: minmax(0, 1fr) / 320px minmax(0, 1fr) 320px;
}

.panel { overflow-y: auto; }

.panel > section {
  display: grid;
  grid-template-columns: minmax(0, 1fr);
  gap: 10px;
  padding: 14px 16px;
}

.panel > section + section { border-top: 1px solid var(--border); }

.panel header {
  display: flex;
  align-items: center;
  justify-content: space-between;
  gap: 8px;
}

.panel h2 {
  margin: 0;
  font-size: 1.1rem;
}

.panel small:not(.warning) { color: var(--muted-foreground); }

.fields {
  display: grid;
  grid-template-columns: repeat(3, minmax(0, 1fr));
  align-items: end;
  gap: 8px;
}

.fields label { font-size: 0.8rem; }
.fields input { min-width: 0; }

.bench {
  display: flex;
  flex-direction: column;
  gap: 12px;
  padding: 16px 24px;
  overflow-y: auto;
  background: var(--paper);
}

.bench-top {
  container-type: size;
  flex: 1;
  display: grid;
  align-content: center;
  min-height: 320px;
}

.bench > footer {
  display: flex;
  align-items: center;
  justify-content: center;
  gap: 8px 16px;
}

.warnings {
  flex: none;
  display: grid;
  gap: 6px;
}

.warnings:empty { display: none; }

.warnings .alert {
  display: flex;
  align-items: center;
  gap: 10px;
  padding: 6px 12px;
}

.warnings p {
  flex: 1;
  margin: 0;
}

.papers {
  height: 100%;
  gap: 28px;
}

.papers section {
  flex: none;
  display: grid;
  grid-template-columns: minmax(0, 1fr);
  gap: 12px;
}

.papers :is(h2, p) { margin: 0; }

.papers .stats > div { border: 0; padding-block: 0; }
.papers .stats { margin: 0; }

.papers .cut-list {
  padding-inline: 14px;
  border-radius: var(--radius);
  background: var(--background);
}

.sheets {
  display: grid;
  grid-template-columns: repeat(auto-fill, minmax(min(400px, 100%), 1fr));
  gap: 40px;
  padding: 10px;
}

/* A narrower screen scrolls as one page. */
@media screen and (width < 1100px) {
  .arrange { grid-template: auto 1fr / 320px minmax(0, 1fr); }
  .arrange > .panel:first-child { grid-row: span 2; }
  .app:has(.arrange) { height: auto; }
  .arrange .bench-top { flex: none; height: min(65vw, 70dvh); }
}

@media screen and (width < 760px) {
  .app { height: auto; }

  .top-bar {
    grid-template-columns: auto 1fr;
    padding: 8px 12px 0;
  }

  .top-bar h1 { font-size: 0.95rem; line-height: 1.1; white-space: normal; }
  .top-bar h1 svg { display: none; }
  .top-bar .tools { grid-area: 1 / 2; gap: 0; }
  .top-bar .tools .icon { width: 34px; min-width: 0; }

  .top-bar [role="tablist"] {
    grid-area: 2 / 1 / auto / span 2;
    justify-content: space-around;
    min-height: 44px;
  }

  .arrange,
  .making {
    display: flex;
    flex-direction: column;
  }

  /* The drawer goes between its measurements and the shelf, so that each is seen to change it. */
  .arrange > .panel:first-child { display: contents; }
  .arrange > .panel:first-child > :nth-child(2) { order: 4; }
  .arrange > .panel:first-child > :nth-child(3) { order: 2; }
  .arrange > .bench { order: 1; }
  .arrange > .panel { order: 3; }
  .making:has(.bench-top) { flex-direction: column-reverse; }

  .bench { height: auto; padding: 12px; }
  .bench > footer { flex-wrap: wrap; text-align: center; }
  .arrange .bench-top { height: min(105vw, 75dvh); }
  .making .bench-top { flex: none; min-height: 0; height: 75vw; }
}

/* On paper, the key and the cut list come first, and then a page for each sheet. */
@page {
  size: landscape;
  margin: 10mm;
}

@media print {
  .top-bar,
  .screen-only,
  .panel > section:not(.map, .instructions) { display: none; }

  .app,
  .making,
  .papers,
  .papers section,
  .sheets,
  .panel,
  main > [role="tabpanel"] {
    display: block;
    height: auto;
    padding: 0;
    overflow: visible;
    background: none;
  }

  /* If anything stuck out past the margin, the browser would shrink the templates to fit it. */
  .app { overflow-x: clip; }

  .papers .cut-list {
    margin-inline: 0;
    padding-inline: 0;
  }

  .panel > .map { padding: 0; }
  .panel > .map svg { max-height: 65mm; }
}
