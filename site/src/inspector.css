.inspector {
  display: grid;
  gap: 0.6rem;
  padding: 0.5rem 1rem 0.9rem;
  border: 1px solid var(--rule);
  border-radius: 10px;
  background: var(--paper);
}

header { display: flex; align-items: center; margin-right: -0.5rem }
h2 { flex: 1; margin: 0 }
h3 { font: 1.25rem / 1.3 var(--font-text) }

.verdict { display: flex; align-items: center; gap: 0.9rem }

.verdict p { margin-top: 0.1rem }

.glyph {
  flex: none;
  height: 4.25rem;
  min-width: 4.25rem;
  padding-inline: 0.3rem;
  border-radius: 8px;
  background: var(--ink, var(--desk));
  font: 3rem / 4.25rem var(--font-text);
  text-align: center;
}

.keys { display: grid; grid-template-columns: repeat(6, minmax(0, 1fr)); gap: 0.25rem }

.keys button {
  display: grid;
  justify-content: center;
  gap: 0;
  padding: 0.2rem 0;
  border: 1px solid var(--rule);
  border-bottom-width: 2px;
  border-radius: 6px;
  font-size: 0.6875rem;
  text-align: center;
}

.keys button:hover { background: var(--desk) }
.keys button[aria-pressed="true"] { background: var(--foreground); color: var(--paper) }
.keys span { font: 1.5rem / 1.15 var(--font-text); white-space: nowrap }
.hint, .hint button { font-size: 0.8125rem }

@media (min-width: 56.01rem) {
  .close { display: none }
}

/* There's no room beside the text on a phone, so it comes up from the bottom. */
@media (max-width: 56rem) {
  .is-open { position: fixed; inset: auto 0.5rem 0.5rem; z-index: 3; box-shadow: 0 0 32px #0004 }
}
