.toolbar {
  position: sticky;
  top: 0;
  z-index: 2;
  display: flex;
  flex-wrap: wrap;
  align-items: center;
  gap: 0.125rem;
  padding: 0.4rem 0.5rem;
  border-bottom: 1px solid var(--rule);
  border-radius: 10px 10px 0 0;
  background: var(--paper);
}

.highlights { margin-inline: auto 0.75rem }
.sign { width: 1.5rem; font: 1.25rem / 1 var(--font-text); text-align: center }

@media (max-width: 56rem) {
  .toolbar { position: static }
}
