@import "stet/look";

@palette { color: #b5341f; gray: warm; buttons: ink }

:root {
  --radius: 6px;
  --font-text: "Iowan Old Style", Charter, "Palatino Linotype", Cambria, Georgia, "Liberation Serif", serif;
  --font-heading: var(--font-text);
  --desk: light-dark(#f1ece2, #161412);
  --paper: light-dark(#fffefa, #211e1b);
  --rule: light-dark(#ded6c6, #3a352f);
  --red: light-dark(#b5341f, #ff927c);
}

html { scroll-padding-block: 5rem }
html, body { background: var(--desk) }

h2 {
  margin-bottom: 0.5rem;
  color: var(--muted-foreground);
  font: 600 0.75rem / 1.5 var(--font-sans);
  letter-spacing: 0.08em;
  text-transform: uppercase;
}

[data-ink="quote"] { --ink: light-dark(#f8d57e, #70561a) }
[data-ink="apostrophe"] { --ink: light-dark(#b9e2ac, #33612c) }
[data-ink="measure"] { --ink: light-dark(#f8c0d8, #7a3556) }
[data-ink="dash"] { --ink: light-dark(#bde5e6, #1f5b60) }
[data-ink="space"] { --ink: light-dark(#d9d3c7, #514b43) }
[data-ink="moved"] { --ink: light-dark(#9fcbff, #24599c) }
[data-ink="hand"] { --ink: light-dark(#c6c4ff, #4d49a8) }
