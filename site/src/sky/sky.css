.sky {
  grid-area: sky;
  position: relative;
  overflow: hidden;
  border-radius: 12px;
  background:
    radial-gradient(30% 35% at 30% 65%, #3b1d5a40, transparent),
    radial-gradient(closest-side, #18205a90, transparent);
}

#sky {
  position: absolute;
  width: 100%;
  height: 100%;
  touch-action: none;
  user-select: none;
}

text {
  fill: currentColor;
  font-size: 13px;
  font-weight: 600;
  text-anchor: middle;
  stroke: var(--night);
  stroke-width: 3px;
  stroke-linejoin: round;
  paint-order: stroke;
}

.star { fill: #cfd6ff; opacity: 0.5; }
.sun { transition: scale 600ms ease-out; }
.singing { scale: 1.4; transition-duration: 80ms; }
.trail { opacity: 0.35; }
.trail.hushed { opacity: 0.12; }
.ring { fill: none; stroke: currentColor; opacity: 0.45; }
.halo { fill: currentColor; opacity: 0.14; }
.globe { fill: currentColor; }
.moonlet text { font-size: 11px; }
.silent { opacity: 0.45; }
.silent .ring { stroke-dasharray: 2 4; }
.pause { position: absolute; top: 0; right: 0; color: var(--dim); }

.can-grab { cursor: grab; }
.grabbing { cursor: grabbing; }
.grabbing .orbiter text { display: none; }
.grabbing .trail { opacity: 0.12; }
.active .ring { stroke-width: 2; opacity: 0.9; }
.active .halo { opacity: 0.4; }
.dial circle { fill: currentColor; }
.dial text { font-size: 11px; font-weight: 400; }
.dial .chosen { fill: #fff; font-size: 16px; font-weight: 700; }

.hint {
  position: absolute;
  inset: auto 0 0;
  margin: 0;
  color: var(--dim);
  font-size: 0.8rem;
  text-align: center;
  pointer-events: none;
}
