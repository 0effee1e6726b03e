.unloaded {
  grid-column: 1 / -1;
  margin: 0;
  padding: 0.25rem 0.75rem;
  background: #7d2a2a;
  line-height: 1.2;
  text-align: center;
}

/* On a phone it has to leave room for the dials on the first screen. */
@media (max-width: 44rem), (min-width: 35rem) and (max-height: 30rem) {
  .unloaded { grid-area: notice; padding-block: 0.15rem; font-size: 0.85rem }
}
