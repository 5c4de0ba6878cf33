.sky {
  grid-area: sky;
  position: relative;
  overflow: hidden;
  border-radius: 12px;
  background:
    radial-gradient(40% 45% at 25% 75%, #3b1d5a40, transparent),
    radial-gradient(closest-side, #18205a90, transparent);
}

#sky {
  position: absolute;
  width: 100%;
  height: 100%;
  touch-action: none;
  user-select: none;
}

text {
  fill: currentColor;
  font-size: 13px;
  font-weight: 600;
  text-anchor: middle;
  stroke: var(--night);
  stroke-width: 3px;
  stroke-linejoin: round;
  paint-order: stroke;
}

.star { fill: #cfd6ff; opacity: 0.5; }
.trail { opacity: 0.35; }
.ring { fill: none; stroke: currentColor; opacity: 0.45; }
.halo { fill: currentColor; opacity: 0.14; }
.globe { fill: currentColor; }
.silent { opacity: 0.45; }
.silent .ring { stroke-dasharray: 2 4; }
.pause { position: absolute; top: 0; right: 0; color: var(--dim); }
