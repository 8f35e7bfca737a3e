/* A narrower screen scrolls as one page. */
@media screen and (width < 1100px) {
  .arrange { grid-template: auto 1fr / 320px minmax(0, 1fr); }
  .arrange > .panel:first-child { grid-row: span 2; }
  .app:has(.arrange) { height: auto; }
  .arrange .bench-top { flex: none; height: min(65vw, 70dvh); }
}

@media screen and (width < 760px) {
  .app { height: auto; }

  .top-bar {
    grid-template-columns: auto 1fr;
    padding: 8px 12px 0;
  }

  .top-bar h1 { font-size: 0.95rem; line-height: 1.1; white-space: normal; }
  .top-bar h1 svg { display: none; }
  .top-bar .tools { grid-area: 1 / 2; gap: 0; }
  .top-bar .tools .icon { width: 34px; min-width: 0; }

  .top-bar [role="tablist"] {
    grid-area: 2 / 1 / auto / span 2;
    justify-content: space-around;
    min-height: 44px;
  }

  .arrange,
  .making {
    display: flex;
    flex-direction: column;
  }

  /* The drawer goes between its measurements and the shelf, so that each is seen to change it. */
  .arrange > .panel:first-child { display: contents; }
  .arrange > .panel:first-child > :nth-child(2) { order: 4; }
  .arrange > .panel:first-child > :nth-child(3) { order: 2; }
  .arrange > .bench { order: 1; }
  .arrange > .panel { order: 3; }
  .making:has(.bench-top) { flex-direction: column-reverse; }

  .bench { height: auto; padding: 12px; }
  .bench > footer { flex-wrap: wrap; text-align: center; }
  .arrange .bench-top { height: min(105vw, 75dvh); }
  .making .bench-top { flex: none; min-height: 0; height: 75vw; }
}
