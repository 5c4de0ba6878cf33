.tour { display: flex; align-items: center; gap: 0.4rem 0.9rem; }
.picker { display: flex; flex: 0 0 17rem; gap: 0.25rem; }
select { flex: 1; min-width: 0; }
p { margin: 0; font-size: 0.82rem; line-height: 1.3; }

@media (max-width: 62rem) {
  .tour { flex-wrap: wrap; grid-area: 2 / 1 / 3 / -1; }
  .picker { flex-basis: 100%; }
}
