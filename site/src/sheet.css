.sheet {
  display: grid;
  font: 1.3125rem / 1.6 var(--font-text);
}

textarea {
  min-height: 60dvh;
  max-height: none;
  padding: 2rem 3.5rem 3rem;
  border: 0;
  outline: 0;
  box-shadow: none;
  background: none;
  font: inherit;
  caret-color: var(--red);
  resize: none;
}
