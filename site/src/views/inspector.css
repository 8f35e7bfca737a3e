.compartments {
  margin: 0 -8px;
  padding: 0;
  list-style: none;
}

.compartments li { margin: 0; }

.compartments button {
  display: grid;
  grid-template-columns: 1.4rem minmax(0, 1fr) auto;
  align-items: baseline;
  gap: 6px;
  width: 100%;
  padding: 9px 8px;
  border-radius: 6px;
  text-align: start;
}

.compartments button:hover { background: var(--muted); }
.compartments b { color: var(--primary-text); }

.compartments span,
h2 { overflow-wrap: anywhere; }

.sizes {
  display: grid;
  grid-template-columns: 1fr 1fr;
  gap: 8px;
  margin: 0;
}

.sizes dt { font-size: 0.8rem; }

.sizes dd {
  margin: 0;
  font-weight: 600;
}

.actions {
  display: grid;
  grid-auto-flow: column;
  gap: 8px;
}

.setting {
  display: grid;
  grid-template-columns: 6.5rem minmax(0, 1fr);
  align-items: center;
  font-weight: normal;
}
