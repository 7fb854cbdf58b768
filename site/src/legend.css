.legend {
  display: grid;
  grid-template-columns: auto auto;
  gap: 0.4rem 0.75rem;
  margin: 0;
  padding: 0;
  font-size: 0.8125rem;
  list-style: none;
}

li { margin: 0 }

b {
  display: inline-block;
  min-width: 1.9rem;
  margin-right: 0.2rem;
  padding-inline: 0.25rem;
  border-radius: 4px;
  background: var(--ink);
  text-align: center;
}
