.toolbar {
  position: sticky;
  top: 0;
  z-index: 2;
  display: flex;
  flex-wrap: wrap;
  align-items: center;
  gap: 0.125rem;
  padding: 0.4rem 0.5rem;
  border-bottom: 1px solid var(--rule);
  border-radius: 10px 10px 0 0;
  background: var(--paper);
}
