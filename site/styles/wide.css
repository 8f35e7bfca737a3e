/* On a wide screen the page fills the window, and each column scrolls by itself. */
.app {
  display: grid;
  grid-template: auto minmax(0, 1fr) / minmax(0, 1fr);
  height: 100dvh;
}

.top-bar {
  display: grid;
  grid-template-columns: 1fr auto 1fr;
  align-items: center;
  gap: 0 1rem;
  min-height: 54px;
  padding-inline: 16px;
  border-bottom: 1px solid var(--border);
}

.top-bar h1 {
  display: flex;
  align-items: center;
  gap: 8px;
  margin: 0;
  font-size: 1.2rem;
  white-space: nowrap;
}

.top-bar h1 svg { color: var(--primary-text); }

.top-bar .tools {
  grid-column: 3;
  display: flex;
  justify-content: end;
  gap: 2px;
}

.top-bar [role="tablist"] {
  align-self: stretch;
  gap: 24px;
  border: 0;
  box-shadow: none;
}

.top-bar [role="tab"] {
  height: auto;
  font-size: 1.05rem;
}

.step-number {
  width: 1.5em;
  border-radius: 50%;
  background: var(--muted);
  font-size: 0.85rem;
  line-height: 1.5;
  text-align: center;
}

[aria-selected="true"] .step-number {
  background: var(--primary);
  color: var(--primary-foreground);
}

main > [role="tabpanel"] {
  height: 100%;
  margin: 0;
  padding: 0;
}

.making {
  height: 100%;
  display: grid;
  grid-template: minmax(0, 1fr) / 320px minmax(0, 1fr);
}

.arrange {
  height: 100%;
  display: grid;
  grid-template: minmax(0, 1fr) / 320px minmax(0, 1fr) 320px;
}

.panel { overflow-y: auto; }

.panel > section {
  display: grid;
  grid-template-columns: minmax(0, 1fr);
  gap: 10px;
  padding: 14px 16px;
}

.panel > section + section { border-top: 1px solid var(--border); }

.panel header {
  display: flex;
  align-items: center;
  justify-content: space-between;
  gap: 8px;
}

.panel h2 {
  margin: 0;
  font-size: 1.1rem;
}

.panel small:not(.warning) { color: var(--muted-foreground); }

.fields {
  display: grid;
  grid-template-columns: repeat(3, minmax(0, 1fr));
  align-items: end;
  gap: 8px;
}

.fields.pairs { grid-template-columns: repeat(2, minmax(0, 1fr)); }
.fields label { font-size: 0.8rem; }
.fields input { min-width: 0; }

.downloads {
  display: grid;
  grid-template-columns: repeat(auto-fit, minmax(135px, 1fr));
  gap: 8px;
}

.downloads small { grid-column: 1 / -1; }

.bench {
  display: flex;
  flex-direction: column;
  gap: 12px;
  padding: 16px 24px;
  overflow-y: auto;
  background: var(--paper);
}

.bench-top {
  container-type: size;
  flex: 1;
  display: grid;
  align-content: center;
  min-height: 320px;
}

.bench > footer {
  display: flex;
  align-items: center;
  justify-content: center;
  gap: 8px 16px;
}

.warnings {
  flex: none;
  display: grid;
  gap: 6px;
}

.warnings:empty { display: none; }

.warnings .alert {
  display: flex;
  align-items: center;
  gap: 10px;
  padding: 6px 12px;
}

.warnings p {
  flex: 1;
  margin: 0;
}

.papers {
  height: 100%;
  gap: 28px;
}

.papers section {
  flex: none;
  display: grid;
  grid-template-columns: minmax(0, 1fr);
  gap: 12px;
}

.papers :is(h2, p) { margin: 0; }

.papers .stats > div { border: 0; padding-block: 0; }
.papers .stats { margin: 0; }
.papers .stats .liner { grid-column: span 2; }

.papers .cut-list {
  padding-inline: 14px;
  border-radius: var(--radius);
  background: var(--background);
}

.sheets {
  display: grid;
  grid-template-columns: repeat(auto-fill, minmax(min(400px, 100%), 1fr));
  gap: 40px;
  padding: 10px;
}
