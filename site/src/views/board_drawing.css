.board-drawing { break-inside: avoid; }

header {
  display: flex;
  flex-wrap: wrap;
  align-items: baseline;
  gap: 0 16px;
}

svg {
  display: block;
  width: 100%;
  max-height: 70dvh;
  overflow: visible;
}

rect,
polygon {
  stroke: var(--dark-oak);
  stroke-width: 0.75;
  vector-effect: non-scaling-stroke;
}

rect { fill: var(--background); }
polygon { fill: var(--birch); }

text {
  fill: #222;
  font-weight: 600;
  text-anchor: middle;
  dominant-baseline: central;
}

/* With its heading and its list of letters, this fits on a page of A4 or Letter. */
@media print {
  .board-drawing { margin-top: 6mm; }

  svg {
    max-height: 150mm;
    padding: 2mm 0.5mm 0;
  }
}
