.own {
  display: grid;
  grid-template-columns: 1fr 1fr;
  gap: 8px;
}

.tiles {
  display: grid;
  grid-template-columns: repeat(auto-fill, minmax(86px, 1fr));
  gap: 8px;
}

.tile {
  display: grid;
  gap: 2px;
  align-content: start;
  justify-content: stretch;
  font-size: 0.8rem;
  text-align: center;
  user-select: none;
}

.swatch {
  display: grid;
  place-content: center;
  height: 44px;
  border-radius: 6px;
  background: var(--felt);
}

.tile:hover .swatch { filter: brightness(1.15); }

.thumbnail { display: block; }

.thumbnail :global(svg) {
  display: block;
  width: 100%;
  height: 100%;
}

@media (width < 760px) {
  .tiles {
    grid-template-columns: none;
    grid-auto-flow: column;
    grid-auto-columns: 86px;
    overflow-x: auto;
  }
}
