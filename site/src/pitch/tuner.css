.reading { height: 2rem; margin: 0; color: var(--dim); font-size: 0.76rem; line-height: 2rem; white-space: nowrap; }
strong { color: var(--sun); font: 600 1.3rem / 1 var(--font-heading); }
.scale { position: relative; height: 1.3rem; margin-top: 0.4rem; border-top: 1px solid #4a5385; }
.scale > * { position: absolute; top: 0; translate: -50%; }

.scale span {
  padding-top: 0.45rem;
  background: linear-gradient(currentColor 0 0) top / 1px 5px no-repeat;
  color: var(--dim);
  font-size: 0.62rem;
  white-space: nowrap;
}

.scale .home { color: var(--ink); font-weight: 700; }

.needle {
  width: 11px;
  height: 11px;
  margin-top: -6px;
  border-radius: 50%;
  background: var(--sun);
  box-shadow: 0 0 12px var(--sun);
}

.unsure { border: 2px solid var(--dim); background: var(--panel); box-shadow: none; }

@media (prefers-reduced-motion: no-preference) {
  .needle { transition: left 150ms ease-out; }
}

@media (forced-colors: active) {
  .needle { background: CanvasText; }
  .unsure { background: Canvas; }
}
