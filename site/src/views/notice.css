.unloaded {
  margin: 0;
  padding: 0.25rem 0.75rem;
  background: #7d2a2a;
  line-height: 1.2;
  text-align: center;
}
