.shape { flex: none; padding: 0 0.3rem; }
.shape[aria-expanded="true"] { background: var(--night); }
.curve { display: block; width: 2.3rem; height: 0.95rem; overflow: visible; color: var(--tint); }
polygon { fill: currentColor; opacity: 0.2; }

polyline {
  fill: none;
  stroke: currentColor;
  stroke-width: 1.5px;
  stroke-linejoin: round;
  vector-effect: non-scaling-stroke;
}

.own { stroke: var(--dim); stroke-width: 1px; stroke-dasharray: 3 3; }

.editor { margin: 0.35rem 0.3rem 0 0; padding-top: 0.45rem; border-top: 1px solid var(--line); font-size: 0.75rem; }
.editor .curve { width: 100%; height: 2.4rem; border-bottom: 1px solid #4a5385; }
.times { display: flex; justify-content: space-between; color: var(--dim); font-size: 0.62rem; }
.setting { display: grid; grid-template-columns: 1fr auto; padding-top: 0.1rem; line-height: 1.1; }
.setting b { font-variant-numeric: tabular-nums; font-weight: 600; }
.slider { grid-column: 1 / -1; width: 100%; min-height: 0; }
footer { display: flex; align-items: center; gap: 0.4rem; }
p { flex: 1; margin: 0; color: var(--dim); font-size: 0.7rem; line-height: 1.2; }
.limited { color: var(--sun); }
