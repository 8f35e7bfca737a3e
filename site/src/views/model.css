.model {
  width: 100cqw;
  height: 100cqh;
}

/* Each face is outlined in its own color, which hides the seams between blocks. */
polygon {
  fill: currentColor;
  stroke: currentColor;
  stroke-width: 0.6;
  vector-effect: non-scaling-stroke;
}

.top { color: color-mix(in oklab, var(--wood), #fff0c8 50%); }
.front { color: var(--wood); }
.right { color: color-mix(in oklab, var(--wood), #4a2c10 24%); }

.carcass { --wood: var(--oak); }
.lining .top { color: var(--felt); }
.shadow { color: #f7a878; }

.block {
  --wood: #e8ca92;
  transition: translate 600ms ease-in-out, opacity 300ms 400ms;
}

.next,
.waiting {
  --wood: #ec8448;
  translate: 0 var(--lift);
}

.waiting {
  opacity: 0;
  transition: none;
}

.things { animation: appear 500ms 500ms backwards; }

@keyframes appear {
  from { opacity: 0; }
}

@media (prefers-reduced-motion: reduce) {
  .block { transition: none; }
  .things { animation: none; }
}
