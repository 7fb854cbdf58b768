.sheet {
  display: grid;
  grid-template-columns: minmax(0, 1fr);
  font: 1.3125rem / 1.6 var(--font-text);
}

/* These two lie on top of each other, so they have to break their lines in the same places. */
.galley, textarea {
  grid-area: 1 / 1;
  position: relative;
  padding: 1.75rem 3.5rem 2.5rem;
  font: inherit;
  font-kerning: none;
  font-variant-ligatures: none;
  white-space: pre-wrap;
  overflow-wrap: break-word;
  text-wrap: wrap;
}

textarea {
  field-sizing: fixed;
  width: 100%;
  height: 100%;
  min-height: 60dvh;
  max-height: none;
  overflow: hidden;
  border: 0;
  outline: 0;
  box-shadow: none;
  background: none;
  caret-color: var(--red);
  resize: none;
}

.galley { color: transparent; user-select: none; forced-color-adjust: none }
.line { min-height: 1.6em }

.quoted { background: light-dark(#fdf4d8, #312a1b) }
.nested { background: light-dark(#fae8b4, #463a1c) }
.left-open { background: light-dark(#fde6df, #42231d) }
span[data-ink] { border-radius: 3px; background: var(--ink) }
span.fault { background: light-dark(#ffa896, #993823) }
.chosen { border-radius: 3px; outline: 1.5px solid var(--foreground) }

.is-off span:not(.fault) { background: none }

[data-flag]::after {
  content: attr(data-flag);
  position: absolute;
  left: 1.1rem;
  min-width: 1.25rem;
  margin-top: 0.3em;
  border-radius: 1rem;
  background: var(--muted-foreground);
  color: var(--paper);
  font: 600 0.75rem / 1.25rem var(--font-sans);
  text-align: center;
  translate: 0 0.2rem;
}

.fault::after { z-index: 1; background: var(--red) }

@media (max-width: 56rem) {
  .sheet { font-size: 1.125rem }
  .galley, textarea { padding: 1rem 1rem 1.5rem 2.25rem }
  textarea { min-height: 40dvh }
  .chosen { scroll-margin-bottom: 15rem }
  [data-flag]::after { left: 0.5rem; translate: none }
}
