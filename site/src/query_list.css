.queries { display: grid; gap: 0.25rem; margin: 0; padding: 0; list-style: none }
li { margin: 0 }

button {
  display: flex;
  align-items: start;
  justify-content: start;
  gap: 0.6rem;
  width: 100%;
  padding: 0.4rem 0.5rem;
  border-radius: 8px;
  text-align: start;
  white-space: normal;
  overflow-wrap: anywhere;
  outline-offset: -2px;
}

button:hover { background: var(--paper) }

.flag {
  flex: none;
  width: 1.25rem;
  border-radius: 50%;
  background: var(--muted-foreground);
  color: var(--paper);
  font: 600 0.75rem / 1.25rem var(--font-sans);
  text-align: center;
}

.fault .flag { background: var(--red) }
.fault strong { color: var(--red) }
.excerpt { font: 1rem / 1.35 var(--font-text) }
mark { padding: 0; border-radius: 3px; background: var(--rule); color: inherit }
.all-clear { display: flex; align-items: center; gap: 0.4rem }
