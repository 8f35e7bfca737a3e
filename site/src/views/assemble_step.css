ol {
  margin: 0 -8px;
  padding: 0;
  list-style: none;
}

li { margin: 0; }

li button {
  display: grid;
  grid-template-columns: 1.8rem minmax(0, 1fr);
  align-items: start;
  gap: 8px;
  width: 100%;
  padding: 8px;
  border-radius: 6px;
  text-align: start;
}

li button:hover,
[aria-current="step"] { background: var(--muted); }

/* In high contrast, the look gives the current one the text color that goes on this. */
@media screen and (forced-colors: active) {
  li button[aria-current="step"] { background: Highlight; }
}

li b {
  border-radius: 1rem;
  background: var(--dark-oak);
  color: #fff;
  line-height: 1.8rem;
  text-align: center;
  print-color-adjust: exact;
}

[aria-current="step"] b { background: var(--highlight); }
.done span { color: var(--muted-foreground); }

.caption {
  min-height: 3em;
  margin: 0;
  font-size: 1.15rem;
  text-align: center;
}
