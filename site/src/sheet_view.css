.sheet { display: block; background: white }

ellipse, circle { fill: white; stroke: black; stroke-width: 0.3 }
path { fill: none; stroke: #1c4fd1; stroke-width: 0.3 }
text { fill: #1c4fd1 }
.cutout text { text-anchor: middle; dominant-baseline: central }

@media screen {
  .sheet { width: 100%; height: auto }
  ellipse, circle, path { stroke-width: 0.6 }
  ellipse { fill: #f6ecdc }
  .chosen ellipse { fill: #f5b87a }
}
