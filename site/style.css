@import "stet/look";
@import "./styles/wide.css";
@import "./styles/narrow.css";
@import "./styles/paper.css";

@palette { color: #1f6f5c; gray: warm }

:root {
  --font-heading: "Iowan Old Style", "Palatino Linotype", Palatino, Georgia, serif;
  --font-size: 14px;
  --paper: light-dark(#f4eee3, #1c1a17);
  --felt: #27514a;
  --oak: #b07c48;
  --dark-oak: #8a5a2e;
  --birch: #f2dcae;
  --highlight: #c9501a;
}
