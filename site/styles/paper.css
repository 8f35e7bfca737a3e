/* On paper, the key and the cut list come first, and then a page for each sheet. */
@page {
  size: landscape;
  margin: 10mm;
}

@media print {
  .top-bar,
  .screen-only,
  .panel > section:not(.map, .instructions) { display: none; }

  .app,
  .making,
  .papers,
  .papers section,
  .sheets,
  .panel,
  main > [role="tabpanel"] {
    display: block;
    height: auto;
    padding: 0;
    overflow: visible;
    background: none;
  }

  /* If anything stuck out past the margin, the browser would shrink the templates to fit it. */
  .app { overflow-x: clip; }

  .papers .cut-list {
    margin-inline: 0;
    padding-inline: 0;
  }

  /* A row stays with its letter. At this spacing, the 41 slots that it can have fit on a page. */
  .cut-list tr { break-inside: avoid; }
  .cut-list td { line-height: 4mm; }

  .panel > .map { padding: 0; }
  .panel > .map svg { max-height: 65mm; }
}
