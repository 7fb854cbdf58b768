.inspector {
  display: grid;
  align-content: start;
  gap: 0.6rem;
  /* It's always as tall as its tallest contents, so that nothing jumps while someone types. */
  min-height: 18.5rem;
  padding: 0.5rem 1rem 0.9rem;
  border: 1px solid var(--rule);
  border-radius: 10px;
  background: var(--paper);
}

header { display: flex; align-items: center; margin-right: -0.5rem }
h2 { flex: 1; margin: 0 }
h3 { font: 1.25rem / 1.3 var(--font-text) }

.verdict { display: flex; align-items: center; gap: 0.9rem }

.verdict p { margin-top: 0.1rem }

.glyph {
  flex: none;
  height: 4.25rem;
  min-width: 4.25rem;
  padding-inline: 0.3rem;
  border-radius: 8px;
  background: var(--ink, var(--desk));
  font: 3rem / 4.25rem var(--font-text);
  text-align: center;
}

.keys { display: grid; grid-template-columns: repeat(6, minmax(0, 1fr)); gap: 0.25rem }
.keys:not(:has(button:nth-child(9))) { grid-template-columns: repeat(4, minmax(0, 1fr)) }

.keys button {
  display: grid;
  justify-content: center;
  gap: 0;
  padding: 0.2rem 0;
  border: 1px solid var(--rule);
  border-bottom-width: 2px;
  border-radius: 6px;
  font-size: 0.6875rem;
  text-align: center;
}

.keys button:hover { background: var(--desk) }
.keys button[aria-pressed="true"] { background: var(--foreground); color: var(--paper) }
.keys span { font: 1.5rem / 1.15 var(--font-text); white-space: nowrap }
.hint, .hint button { font-size: 0.8125rem }

.primer { display: grid; grid-template-columns: 3fr 2fr; gap: 0 1.25rem; margin: 0; padding: 0 }

.primer li {
  display: flex;
  align-items: baseline;
  justify-content: space-between;
  margin: 0;
  padding-block: 0.5rem;
  border-top: 1px solid var(--rule);
  white-space: nowrap;
}

.primer code { padding: 0; background: none; color: var(--muted-foreground) }
.primer span { font: 1.125rem / 1.5 var(--font-text) }

@media (min-width: 56.01rem) {
  .close { display: none }
}

/* There's no room beside the text on a phone, so it comes up from the bottom. */
@media (max-width: 56rem) {
  .is-open { position: fixed; inset: auto 0.5rem 0.5rem; z-index: 3; box-shadow: 0 0 32px #0004 }
}
