.bodies { grid-area: bodies; display: flex; flex-direction: column; min-height: 0; }
header { display: flex; align-items: center; }
header > :first-child { flex: 1; }
ul { margin: 0; padding: 0; overflow-y: auto; list-style: none; outline: none; scrollbar-width: thin; }

.body {
  margin-top: 0.3rem;
  padding: 0.15rem 0.3rem 0.35rem 0.6rem;
  border-radius: 8px;
  background: var(--raised);
}

.moon { margin-left: 0.75rem; }
.moonlet { margin-left: 1.5rem; }

/* The Mute button stays bright, to show which body it is that's muted. */
.hushed { background: color-mix(in srgb, var(--raised) 40%, transparent); }
.hushed > :not(header), .hushed > header > :not(.mute), .hushed :global([aria-expanded]) { opacity: 0.6; }
.mute[aria-pressed="true"] { background: var(--sun); color: var(--night); }

.body header [aria-label^="Add"] { gap: 0.15rem; padding: 0 0.3rem; }
h3 { margin: 0; color: var(--tint); font: 600 0.85rem / 1 var(--font-sans); }
h3 small { white-space: nowrap; }
.body header button { flex: none; }
small { color: var(--dim); font-size: 0.72rem; font-weight: 400; }

.controls { display: grid; grid-template-columns: auto minmax(0, 1fr) 3rem; align-items: center; gap: 0 0.4rem; }
.controls p { grid-area: 2 / 1 / 3 / -1; margin: 0.3rem 0 0; color: #ffa79b; font-size: 0.75rem; }

.stepper { display: flex; border-radius: 8px; background: var(--night); }

.stepper input {
  width: 3.6rem;
  min-height: 0;
  padding: 0;
  border: 0;
  background: none;
  font-weight: 600;
  text-align: center;
}

.orbit { width: 100%; min-height: 0; --primary: var(--tint); }
.amount { display: grid; font-variant-numeric: tabular-nums; line-height: 1.05; text-align: center; }
.limited { margin: 0.15rem 0 0; color: var(--sun); font-size: 0.72rem; line-height: 1.2; }
.note { margin: auto 0 0; padding-top: 0.5rem; color: var(--dim); font-size: 0.75rem; line-height: 1.35; }
.bodies:has(:global([aria-expanded="true"])) .note { display: none; }
