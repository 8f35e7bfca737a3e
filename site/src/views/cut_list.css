.outline {
  display: block;
  width: clamp(180px, 26vw, 420px);
  max-height: 56px;
  overflow: visible;
}

polygon {
  fill: var(--birch);
  stroke: var(--dark-oak);
  stroke-width: 0.75;
  vector-effect: non-scaling-stroke;
}

@media print {
  .outline {
    width: 70mm;
    max-height: 8mm;
  }
}

.slots {
  display: block;
  white-space: pre;
}
