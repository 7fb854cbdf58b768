.page { max-width: 78rem; margin-inline: auto; padding: 1.25rem 1.5rem 3rem }

.masthead {
  display: flex;
  flex-wrap: wrap;
  align-items: center;
  justify-content: space-between;
  gap: 0.75rem 1.5rem;
  margin-bottom: 1.25rem;
}

h1 { font-size: clamp(1.5rem, 4vw, 2.125rem); font-weight: 400; letter-spacing: -0.01em }
h1 span { color: var(--red) }

.switches { display: grid; gap: 0.5rem; width: 22rem }

.styles {
  display: grid;
  grid-template-columns: repeat(3, 1fr);
  padding: 3px;
  border: 1px solid var(--rule);
  border-radius: 10px;
  background: var(--paper);
}

.styles button {
  display: grid;
  justify-content: center;
  gap: 0;
  padding: 0.3rem 0 0.4rem;
  border-radius: 7px;
  font-size: 0.8125rem;
  text-align: center;
}

.styles button:hover { background: var(--desk) }
.styles button[aria-pressed="true"] { background: var(--foreground); color: var(--paper) }
.specimen { font: 1.25rem / 1.3 var(--font-text); white-space: nowrap }

main { display: grid; grid-template-columns: minmax(0, 1fr) 22rem; gap: 1.5rem; align-items: start }

.paper {
  border: 1px solid var(--rule);
  border-radius: 10px;
  background: var(--paper);
  box-shadow: 0 12px 32px -20px #0006;
}

.paper:has(:global(textarea:focus)) { border-color: var(--input) }

aside {
  position: sticky;
  top: 1rem;
  display: grid;
  gap: 1.25rem;
  max-height: calc(100dvh - 2rem);
  overflow-y: auto;
}

@media (max-width: 56rem) {
  .page { padding-inline: 0.75rem }
  .switches { width: 100% }
  aside { position: static; max-height: none; overflow: visible }
  main { grid-template-columns: minmax(0, 1fr) }
}
