@import "stet/look";

@palette { color: #1f6f5c; gray: warm }

:root {
  --font-heading: "Iowan Old Style", "Palatino Linotype", Palatino, Georgia, serif;
  --font-size: 14px;
  --paper: light-dark(#f4eee3, #1c1a17);
  --felt: #27514a;
  --oak: #b07c48;
  --dark-oak: #8a5a2e;
  --birch: #f2dcae;
}

/* On a wide screen the page fills the window, and each column scrolls by itself. */
.app {
  display: grid;
  grid-template: auto minmax(0, 1fr) / minmax(0, 1fr);
  height: 100dvh;
}

.top-bar {
  display: grid;
  grid-template-columns: 1fr auto 1fr;
  align-items: center;
  gap: 0 1rem;
  min-height: 54px;
  padding-inline: 16px;
  border-bottom: 1px solid var(--border);
}

.top-bar h1 {
  display: flex;
  align-items: center;
  gap: 8px;
  margin: 0;
  font-size: 1.2rem;
  white-space: nowrap;
}

.top-bar h1 svg { color: var(--primary-text); }

.arrange { display: grid; }

.bench {
  container-type: size;
  padding: 16px 24px;
  background: var(--paper);
}
