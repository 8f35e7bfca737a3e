.sheet {
  display: block;
  background: #fff;
}

text { fill: #222; }

.heading {
  font-size: 5px;
  font-weight: 700;
}

polygon,
line,
path {
  fill: none;
  stroke: #000;
  stroke-width: 0.2;
}

.join {
  stroke: #1f6f5c;
  stroke-dasharray: 2 1;
}

@media screen {
  .sheet {
    width: 100%;
    height: auto;
    outline: 10px solid #fff;
    box-shadow: 0 3px 12px 10px #0002;
  }

  polygon {
    fill: #faf0da;
    stroke-width: 0.4;
  }
}

@media print {
  .sheet {
    max-width: none;
    break-before: page;
  }
}
