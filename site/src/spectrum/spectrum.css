.spectrum { grid-area: spectrum; display: flex; flex-direction: column; min-height: 12.2rem; padding-block: 0.4rem 0.2rem; }
header, .caption { display: flex; flex-wrap: wrap; align-items: center; gap: 0.2rem 1rem; }
header button { margin-left: auto; }
.spectrum h2 { min-width: 11.5rem; text-transform: none; letter-spacing: 0; font-size: 0.8rem; font-variant-numeric: tabular-nums; }
.shown { display: flex; flex: 1; flex-direction: column; margin: 0; padding: 0; }
.readout { flex: 1 1 16rem; margin: 0; font-size: 0.8rem; }

.direct { --tint: #6fd6e8; }
.folded, .fallen, .arc { --tint: #ff8a70; }
.both { --tint: #ffe08a; }
.heard { --tint: #8f86ff; }
.full, .outline { --tint: #a0a8d070; }
.pointed { --tint: #fff; }

.legend { display: flex; flex-wrap: wrap; gap: 0 0.9rem; margin: 0; padding: 0; list-style: none; }
.legend li { margin: 0; color: var(--dim); font-size: 0.75rem; }

.legend li::before {
  content: "";
  display: inline-block;
  width: 4px;
  height: 0.6rem;
  margin-right: 0.35rem;
  border-radius: 2px;
  background: var(--tint);
}

.legend .full::before { box-sizing: border-box; width: 6px; border: 1px solid var(--tint); background: none; }

.graph { display: flex; flex: 1; }
.heights { position: relative; width: 2.2rem; margin: 0.5rem 0 calc(1.5rem + 1px); }
.heights span { position: absolute; right: 0.3rem; translate: 0 50%; color: var(--dim); font-size: 0.68rem; }

#chart { position: relative; flex: 1; min-height: 8rem; contain: strict; overflow-clip-margin: 0.75rem; user-select: none; }
.plot { position: absolute; inset: 0.5rem 0 1.5rem; border-bottom: 1px solid #4a5385; }
.plot > * { position: absolute; bottom: 0; box-sizing: border-box; }

.below-zero {
  height: 100%;
  padding: 0.1rem 0.4rem;
  border-right: 1px solid #7a83b8;
  background: linear-gradient(to left, #ff8a7018, transparent);
  color: #d99c91;
  font-size: 0.72rem;
}

.level { width: 100%; border-top: 1px solid #ffffff14; }
.tick { height: 100%; border-left: 1px solid #ffffff0d; }

.tick span {
  position: absolute;
  top: calc(100% + 0.35rem);
  translate: -50%;
  font-size: 0.72rem;
  white-space: nowrap;
}

.tick small { color: var(--dim); font-size: 0.65rem; }

.bar {
  width: clamp(2px, 0.35vw, 5px);
  min-height: 2px;
  translate: -50%;
  border-radius: 3px 3px 0 0;
  background: linear-gradient(var(--tint), color-mix(in srgb, var(--tint) 45%, transparent));
}

.outline {
  width: calc(clamp(2px, 0.35vw, 5px) + 4px);
  translate: -50%;
  border: 1px solid var(--tint);
  border-bottom: 0;
  border-radius: 4px 4px 0 0;
}

.measured { width: 100%; height: 100%; clip-path: inset(0 0 3px); }

.measured polygon {
  fill: #8f86ff;
  stroke: #8f86ff;
  stroke-width: 6px;
  stroke-linejoin: round;
  vector-effect: non-scaling-stroke;
  opacity: 0.55;
}

.fallen { border-left: 2px dotted var(--tint); translate: -50%; opacity: 0.7; }

.arc {
  border: 1px solid var(--tint);
  border-bottom: 0;
  border-radius: 50% 50% 0 0 / 100% 100% 0 0;
  opacity: 0.3;
}

.arc.pointed { opacity: 0.9; }
.carrier { width: 11px; height: 11px; translate: -50% 50%; border: 1px solid var(--night); border-radius: 50%; }

.sketch { width: 100%; height: 100%; }
.sketch path { stroke: var(--tint); stroke-width: 1.5px; vector-effect: non-scaling-stroke; opacity: 0.8; }
.sketch .full, .sketch .ghosts { stroke-width: 1px; opacity: 0.6; }

.crowded .bar { width: 1.5px; }
.crowded .outline { width: 0; border-right: 0; opacity: 0.6; }
.crowded .fallen { border-left-width: 1px; }

@media (max-width: 62rem) {
  .spectrum h2 { flex: 1; }
  .readout, .legend { order: 1; flex-basis: 100%; }
  .readout { order: 2; min-height: 2lh; }
  .below-zero { font-size: 0.6rem; line-height: 1; }
  .tick small { display: none; }
  .tick span { font-size: 0.62rem; }
}

/* A contrast theme would drop the backgrounds that the marks are drawn with, and make the grid as
   strong as the bars. So they keep their hues, mixed with the theme's ink to stand out from it. */
@media (forced-colors: active) {
  .plot > *, .legend li::before { forced-color-adjust: none; }
  .below-zero, .tick span { forced-color-adjust: auto; }
  .level, .tick { border-color: color-mix(in srgb, CanvasText 25%, Canvas); }

  .direct { --tint: color-mix(in srgb, #00b4f0 60%, CanvasText); }
  .folded, .fallen, .arc { --tint: color-mix(in srgb, #ff2a10 70%, CanvasText); }
  .both { --tint: color-mix(in srgb, #ffc400 60%, CanvasText); }
  .heard { --tint: color-mix(in srgb, #8f6cff 85%, CanvasText); }
  .full, .outline { --tint: color-mix(in srgb, CanvasText 65%, Canvas); }
  .pointed { --tint: CanvasText; }

  .bar { min-height: 4px; border-radius: 0; background: var(--tint); }
  .legend li::before { width: 5px; height: 0.9rem; vertical-align: middle; }
  .carrier { border: 2px solid CanvasText; }
  .sketch path { opacity: 1; }
  .arc { opacity: 0.6; }

  /* Red and gold look alike to some eyes, so a folded bar is also broken, as its ghost is. */
  .bar.folded, .legend .folded::before {
    background: repeating-linear-gradient(to top, var(--tint) 0 5px, Canvas 5px 7px);
  }

  .sketch .folded { stroke-dasharray: 5 2; }
}
