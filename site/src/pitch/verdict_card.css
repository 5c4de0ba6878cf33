.verdict { --tint: #d3b3ff; display: flex; flex-direction: column; gap: 0.5rem; overflow-y: auto; }
.clear { --tint: #7ff0c0; }
header { display: grid; grid-template-columns: 9rem 1fr; align-items: center; gap: 0.7rem; }
p { margin: 0; }
small { display: block; color: var(--dim); font-size: 0.72rem; line-height: 1.3; }
svg { width: 100%; }
.coil { fill: none; stroke: var(--tint); stroke-width: 0.9; stroke-linejoin: round; }
.clear .coil { stroke-width: 1.8; }
.name { margin-bottom: 0.3rem; color: var(--tint); font: 600 1.4rem / 1.1 var(--font-heading); }
.why { font-size: 0.82rem; line-height: 1.4; overflow-wrap: anywhere; }
footer { margin-top: auto; padding-top: 0.5rem; border-top: 1px solid var(--line); }
.retuning { color: var(--sun); font-size: 0.8rem; }

@media (max-height: 48rem) and (min-width: 62rem) {
  header { grid-template-columns: 3.5rem 1fr; }
  small { display: none; }
  .verdict { gap: 0.2rem; }
  .why { font-size: 0.76rem; line-height: 1.3; }
}
