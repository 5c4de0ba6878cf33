.keys { grid-area: keys; display: grid; grid-template-columns: subgrid; gap: 0.5rem; }
.side { display: grid; align-content: center; gap: 0.45rem; padding: 0 0.8rem; }
.side p { margin: 0; color: var(--dim); font-size: 0.75rem; text-align: center; }
.octaves, .segmented { display: flex; width: 100%; }
.octaves { gap: 0.45rem; }
.octaves button, .segmented button { flex: 1; }
kbd { border: 0; background: #8884; color: inherit; box-shadow: none; }

.latch { border: 1px solid var(--sun); background: none; color: var(--sun); }
.latch[aria-pressed="true"] { background: var(--sun); color: var(--night); }

#piano { position: relative; height: 5.5rem; touch-action: none; user-select: none; }

.key {
  position: absolute;
  top: 0;
  display: grid;
  place-content: end center;
  gap: 0;
  min-width: 0;
  min-height: 0;
  padding: 0 0 0.25rem;
  border: 1px solid var(--night);
  border-radius: 2px 2px 7px 7px;
  background: linear-gradient(#b4badb, #e8ebfa);
  color: #2b3158;
  font-size: 0.78rem;
  line-height: 1.1;
  text-align: center;
}

.key small { color: #4d5585; font-size: 0.65rem; }
.black { z-index: 1; background: linear-gradient(#0e1229, #262c52); color: var(--dim); }
.down { background: var(--sun); color: var(--night); box-shadow: 0 0 18px #ffd98a70; }

@media (pointer: coarse) {
  kbd, .key b { display: none; }
}

@media (max-width: 62rem) {
  .keys { display: contents; }
  #piano { grid-area: keys; }
  .side { padding: 0; }
}

/* The keys stay black and white in any contrast theme, and one that's down is far from both. */
@media (forced-colors: active) {
  .key { forced-color-adjust: none; border-color: #767676; outline-color: Highlight; background: #fff; color: #000; }
  .key small { color: inherit; }
  .black { background: #000; color: #fff; }
  .down { background: #c2410c; color: #fff; box-shadow: none; }
}
