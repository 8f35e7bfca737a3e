/* The drawer is as large as its bench allows, and keeps its proportions. */
.stage {
  --rim: 14px;
  width: min(100cqw, (100cqh - 84px) * var(--ratio) + 2 * var(--rim));
  padding: var(--rim) var(--rim) 52px;
  margin-inline: auto;
  user-select: none;
}

#floor {
  position: relative;
  aspect-ratio: var(--ratio);
  isolation: isolate;
}

[data-floor-box] {
  position: absolute;
  transition-property: left, top, width, height;
  transition-duration: 350ms;
  transition-timing-function: cubic-bezier(0.3, 0.8, 0.3, 1);
}

@media (prefers-reduced-motion: reduce) {
  [data-floor-box] { transition: none; }
}

.carcass {
  background: var(--felt);
  border-radius: 1px;
  box-shadow:
    0 0 0 1px #0006,
    0 0 0 var(--rim) var(--oak),
    0 14px 34px var(--rim) #3b240f45;
}

.drawer-front {
  position: absolute;
  inset: 100% calc(-1 * var(--rim)) auto;
  height: 24px;
  border-radius: 0 0 5px 5px;
  background: linear-gradient(var(--oak), var(--dark-oak));
}

/* The handle. */
.drawer-front::after {
  content: "";
  position: absolute;
  inset: 100% 36% auto;
  height: 20px;
  border: 6px solid #b99a55;
  border-top: 0;
  border-radius: 0 0 14px 14px;
  filter: drop-shadow(0 4px 3px #0004);
}

.compartment {
  background: var(--felt);
  box-shadow: inset 2px 5px 12px #0007;
}

.compartment:hover { background: #2d5c54; }

.compartment.selected {
  background: #35695f;
  outline: 2px solid #8fe3c8;
  outline-offset: -2px;
}

.tag {
  position: absolute;
  inset: auto 0 0;
  z-index: 2;
  container-type: inline-size;
  display: flex;
  padding: 2px;
  color: #fff;
  font-size: 0.75rem;
  line-height: 1.3;
  white-space: nowrap;
  pointer-events: none;
}

.tag > * {
  padding-inline: 2px;
  background: #1c3c36d9;
}

.tag b { color: var(--birch); }

.tag span {
  overflow: hidden;
  text-overflow: ellipsis;
}

@container (width < 44px) {
  .tag span { display: none; }
}

.pile {
  z-index: 1;
  display: grid;
  place-content: center;
}

.pile :global(svg) {
  position: absolute;
  width: 100%;
  height: 100%;
  filter: drop-shadow(1px 3px 2px #0008);
}

.note {
  position: relative;
  padding: 0 5px;
  border-radius: 8px;
  background: #10201cd0;
  color: #fff;
  font-size: 0.7rem;
  font-weight: 600;
  white-space: nowrap;

  /* A browser makes no click of a press on something that then goes, as an entry can make this. */
  pointer-events: none;
}

.too-tall {
  border-radius: 4px;
  outline: 2px dashed #ff9d8a;
  background: #e2604a55;
}

.too-tall .note { background: #c22f18; }

.strip {
  z-index: 3;
  background: var(--birch);
  box-shadow: 0 0 0 0.5px #8a6a3a;
  pointer-events: none;
}

.overflow {
  z-index: 4;
  outline: 2px solid #e2402a;
  background: repeating-linear-gradient(135deg, #e2402aaa 0 6px, #e2402a40 6px 12px);
  pointer-events: none;
}

.vacant {
  position: absolute;
  inset: 0;
  display: grid;
  place-content: center;
  margin: 0;
  padding: 1rem;
  color: #dbe8e3;
  text-align: center;
}

.vacant b { font: 600 1.4rem var(--font-heading); }

.compartment,
.pile { cursor: grab; }

.lifted { opacity: 0.3; }

.landing {
  z-index: 5;
  border: 2px solid #a5f3d8;
  border-radius: 4px;
  background: #a5f3d855;
  transition-duration: 90ms;
  pointer-events: none;
}

/* High contrast takes away backgrounds and shadows, which are all that the wood is drawn with. */
@media screen and (forced-colors: active) {
  .carcass,
  .strip { forced-color-adjust: none; }

  /* The gap tells a frame from the walls. */
  .carcass {
    background: Canvas;
    box-shadow: 0 0 0 3px Canvas, 0 0 0 var(--rim) CanvasText;
  }

  .drawer-front {
    margin-top: 3px;
    height: 21px;
    background: CanvasText;
  }

  .drawer-front::after {
    border-color: CanvasText;
    filter: none;
  }

  /* However thin the board is, its strips are over a pixel wide. */
  .strip {
    background: CanvasText;
    box-shadow: 0 0 0 1px CanvasText;
  }

  /* As plain lines in the color of text, these would pass for strips. */
  .compartment.selected {
    outline: 3px solid Highlight;
    outline-offset: -6px;
  }

  .landing { border-color: Highlight; }
  .overflow { outline-style: dashed; }
}
