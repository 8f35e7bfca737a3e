.key-map {
  width: 100%;
  max-height: 340px;
}

.floor {
  fill: var(--paper);
  stroke: var(--oak);
}

.strip {
  fill: var(--dark-oak);
  stroke: var(--dark-oak);
}

rect { vector-effect: non-scaling-stroke; }

circle { fill: var(--dark-oak); }

.strip.current,
.current circle {
  fill: var(--highlight);
  stroke: var(--highlight);
}

text {
  fill: #fff;
  font-weight: 600;
  text-anchor: middle;
  dominant-baseline: central;
}

.front {
  fill: var(--muted-foreground);
  font-weight: normal;
}
