@import "stet/look";

@palette { color: #ffd98a; gray: cool }

:root {
  --night: #070918;
  --panel: #0e1229;
  --raised: #171c3b;
  --line: #272e55;
  --ink: #eef0fb;
  --dim: #a0a8d0;
  --sun: #ffd98a;
  --font-size: 14px;
  --font-heading: "Iowan Old Style", Palatino, Georgia, "Liberation Serif", serif;
  --spacing: 3.5px;
  --radius: 8px;
}

main.dark {
  --background: var(--night);
  --card: var(--panel);
  --popover: var(--panel);
  --muted: var(--raised);
  --secondary: #1d2348;
  --accent: var(--line);
  --border: var(--line);
}

body { margin: 0; background: var(--night); }

main {
  display: grid;
  grid-template:
    "top top top" auto
    "bodies sky pitch" minmax(15.8rem, 1fr)
    "spectrum spectrum spectrum" minmax(12.2rem, 26vh)
    "keys keys keys" auto
    / 21rem minmax(0, 1fr) 20rem;
  gap: 0.5rem;
  box-sizing: border-box;
  height: 100dvh;
  min-height: 39rem;
  padding: 0.5rem 0.75rem;
  background: var(--night);
  color: var(--ink);
}

.top {
  grid-area: top;
  display: grid;
  grid-template-columns: auto minmax(0, 1fr) auto;
  align-items: center;
  gap: 0.5rem 1rem;
  min-height: 2.6rem;
}

h1 { margin: 0 0.8rem; color: var(--sun); font-size: 1.5rem; font-style: italic; font-weight: 500; }
.tools { display: flex; }
.pitch { grid-area: pitch; display: grid; grid-template-rows: minmax(0, 1fr) auto; gap: 0.5rem; }

.panel {
  min-width: 0;
  padding: 0.6rem 0.8rem;
  border: 1px solid var(--line);
  border-radius: 12px;
  background: var(--panel);
}

.panel h2 {
  margin: 0;
  color: var(--dim);
  font: 600 0.7rem var(--font-sans);
  letter-spacing: 0.1em;
  text-transform: uppercase;
}

.reference { width: min(46rem, 94vw); max-width: none; }
.reference header { display: flex; align-items: center; justify-content: space-between; }

@media (max-width: 62rem) {
  main {
    grid-template: "top" "sky" clamp(17rem, 42vh, 100vw) "keys" "spectrum" "." "." "pitch" "bodies" / minmax(0, 1fr);
    height: auto;
    padding: 0.5rem;
  }

  .top { grid-template-columns: 1fr auto; column-gap: 0; }
  h1 { margin: 0; font-size: 1.3rem; }
}
