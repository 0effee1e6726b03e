.panel {
  width: 38rem;
  max-width: calc(100vw - 1.5rem);
  border: 1px solid #8b7444;
  background: #1a332f;
  color: var(--paper);
}

.panel.broad { width: 66rem; background-image: url(/wallpaper.svg) }
header { display: flex; align-items: center; justify-content: space-between }
