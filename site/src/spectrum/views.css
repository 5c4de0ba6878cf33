.views { flex: none; width: auto; margin: 0; }
.views :global([role="tab"]) { min-height: 1.5rem; padding: 0 0.6rem; font-size: 0.8rem; }
input { flex: 1 1 12rem; width: auto; max-width: 28rem; min-height: 0; }

@media (max-width: 62rem) {
  .views, input { order: 1; }
  input { max-width: none; min-height: 1.75rem; }
}
