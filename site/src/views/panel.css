.panel {
  width: 38rem;
  max-width: calc(100vw - 1.5rem);
  border: 1px solid #8b7444;
  background: #1a332f;
  color: var(--paper);
}

.panel.broad { width: 66rem; background-image: url(/wallpaper.svg) }
header { display: flex; align-items: center; justify-content: space-between }

/* It's wide enough for the second tap of a finger. */
.shield { position: fixed; z-index: 2; width: 4rem; height: 4rem; margin: 0; translate: -50% -50% }
