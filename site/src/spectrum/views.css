.views { flex: none; width: auto; margin: 0; }
.views :global([role="tab"]) { min-height: 1.5rem; padding: 0 0.6rem; font-size: 0.8rem; }
input { flex: 1 1 12rem; width: auto; max-width: 28rem; min-height: 0; }
p { flex: 1 1 16rem; margin: 0; color: var(--sun); font-size: 0.75rem; line-height: 1.1; }
p:empty { position: absolute; }

@media (max-width: 62rem) {
  .views, input, p { order: 1; }
  input { max-width: none; min-height: 1.75rem; }
}
