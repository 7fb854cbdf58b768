@import "stet/look";

@palette { color: #b5341f; gray: warm; buttons: ink }

:root {
  --radius: 6px;
  --font-text: "Iowan Old Style", Charter, "Palatino Linotype", Cambria, Georgia, "Liberation Serif", serif;
  --font-heading: var(--font-text);
  --desk: light-dark(#f1ece2, #161412);
  --paper: light-dark(#fffefa, #211e1b);
  --rule: light-dark(#ded6c6, #3a352f);
  --red: light-dark(#b5341f, #ff927c);
}

html { scroll-padding-block: 5rem }
body { background: var(--desk) }
