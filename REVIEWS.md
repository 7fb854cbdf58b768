# Reviews

Since these were written, bugs 1, 2 and 6 of the first review have been fixed, and so have 1, 2, 4 and 7 of the second, and the tag of its bug 3. The first's bug 4 is now listed as a guess. The owner has settled the questions as the page behaves. README.md gives what's left as limits, along with the pasted text of the second's bug 1.

## 2027-01-08, at d94937c

`⏎` is a line end, and `~` is an unbreakable space. Each case was seen in the built page, in Chromium. Text is pasted in American, and nothing is listed under “Worth a look,” unless the case says otherwise.

**Tried:** about 200 lines of notices, French, addresses, HTML and Markdown; 5,000 drawn texts with pairs, against the same with `"`; 4,300 random keys, cuts, pastes, hand-set marks, switches and undos in Chromium; two tabs, full storage, and files with a byte order mark or another encoding; eleven long texts, most of them awkward, and a book of 567,000 characters. Nothing panicked, no letter was lost, and no second cleanup changed a text. The book opened in 3 s, and took 1.4 s a key.

### Bugs, worst first

**1. An HTML tag that runs over a line end is broken.**

- Input: `<a href="https://a.org/news"⏎   class="button">Read more</a>`
- Right: unchanged. README.md says that HTML tags are left alone, and editors and mailers wrap long ones.
- Seen: `<a href=“https://a.org/news”⏎   class=“button”>Read more</a>`, so the link is dead.
- Also: `<!--⏎Draft note⏎-->` gives `<!—⏎Draft note⏎-->`, so a hidden note would be published.

**2. A range with a space only before its hyphen gets a minus.**

- Input: `Chair 1990 -1995. Ages 5 -12, 6 -8pm, $10 -$15.`
- Right: an en dash in each, as `9am -5pm` gets, or at least a listed guess. SPEC.md has the page tell a range from a minus, and none of these is below zero.
- Seen: `Chair 1990 −1995. Ages 5 −12, 6 −8pm, $10 −$15.`
- Also: the en dash of `Open 7:30 –9 p.m.` is replaced, to give `7:30 −9~p.m.`

**3. Bullets become minus signs and pauses.** README.md says that bullets are left alone.

- Input: `To bring:⏎-2 pencils⏎-1 ruler`, and the quoted list `> - eggs⏎> - milk`
- Right: both unchanged, or at least listed.
- Seen: `To bring:⏎−2 pencils⏎−1 ruler`, and `>—eggs⏎>—milk`

**4. An apostrophe that's typed in British becomes a closing quote in American.**

- Input: in British, paste `"We went to the Joneses.⏎⏎"Then we left," he said.` Type `'` after `Joneses`, and switch to American. Typing the whole text in British does the same.
- Right: `“We went to the Joneses’.⏎⏎“Then we left,” he said.`, since SPEC.md says that apostrophes stay apostrophes. That's what pasting the whole text gives, or typing it in American.
- Seen: `“We went to the Joneses”.⏎⏎“Then we left,” he said.` The entry “Is this still the same speaker?” goes away, and no guess is listed.

**5. Curled pairs round an ordinary title leave two stray apostrophes.**

- Input: `She sang ‘’Till We Meet Again’’ and ‘’Yesterday’’.`
- Right: `She sang “Till We Meet Again” and “Yesterday”.`, by the ticket. README.md excepts a clipped word and then a possessive or another clipped word, and “Again” is neither.
- Seen: `She sang “’Till We Meet Again’” and “Yesterday”.`
- Also: `The ‘’Round Robin’’ is at 9.` gives `The “’Round Robin’” is at 9.`

**6. Deleting a hand-set mark leaves its space behind, in every style.**

- Input: in French, paste `"oui" a`, and set the closing mark by hand as “Closing guillemet.” Press Backspace after it, type `"`, and switch to American.
- Right: `“oui” a`, with nothing set by hand. README.md says that a mark and its spaces are deleted as one.
- Seen: `«~oui~~» a`, and then `“oui~” a`, with one mark set by hand.
- Also: set the dash of `a - b` as “Spaced en dash,” and delete it. That leaves `a~ b`.

### For the owner to decide

These look deliberate, or README.md names them, but each could hurt.

**Work can be lost.**

- There's one draft for all tabs. Press Clear in a second tab and type there, and the first tab's text is replaced with no notice, and its Undo is disabled. Only the second tab can bring it back, until that's closed.
- After opening a file, a reload loses the old draft for good, since Undo isn't saved.
- Hand-set marks don't outlast “Copy text” and a paste, Download and Open, or a cut, a reload and a paste. The hand-set hyphen of `Room 2-14` comes back as `2–14`.

**A mark is wrong, with nothing listed.**

- A mark that's copied from the text is pasted as what was typed. Copy the `–` of `5–12`, paste it between `London` and `Paris`, and you get `London-Paris`. The same dash from another program stays `–`.
- An event whose name begins with a month or a weekday makes a range: `May 1–May Day parade`, `March 8–March for Women`, `Monday–Sunday school resumes`. But `Monday--Friday, 9am--5pm` gives two pauses.
- Unknown clipped words become quotations: `Get “er done at the farmers” market.`, `Toys “R” Us`, `“Keb” Mo’ live’`.
- Other markup is set as prose, and stops working: `[Tickets](https://a.org/t “Buy now”)`, `<code>git log—oneline</code>`, and `font-family: “Arial”; margin: −5px` in a `<style>`. An address that ends in `Truckin'` gets a ’.
- Two backticks that were typed for apostrophes make code of what's between them, so nothing is set in ``It`s a "fine" day - isn`t it?``
- A space that's typed before a closing quote stays after the caret has left, so Ctrl+A and Ctrl+C can take `“hello ”`.
- These are as “Limits” says: `Room 2–14`, `020 7946–0958`, the wrapped headline, `“’80s hits’”` and `“Hello’”`. The phone number `550-1200` is taken for a range too.

**The last ticket's “set as before” doesn't always hold.** British leaves `“’Ave a go, lil’”` unset and listed, though no two single marks touch in it.

## 2027-01-08, a second review, at ee2b48f

The notation is as above, and `^` is a thin unbreakable space. Again each case was seen in the built page, in Chromium, pasted in American and with nothing listed, unless it says otherwise. The first review's bugs are still open, and aren't repeated.

**Tried:** editing text that came in another style, against the same edit in the same text pasted afresh; Backspace and Delete round dashes, quotes and French gaps; mouse drags, dropped text and files, an input method, control characters, scrolling, and a phone's width; about 180 more lines of copy, some with stops moving; nine long, awkward texts with stops moving, none of which took over 2 s to paste or 0.7 s a key. A test that isn't committed ran 400,000 drawn sessions of six edits, drags or hand-set marks each, and nothing panicked.

### Bugs, worst first

**1. A possessive that's typed into converted copy closes the quotation.** Unlike bug 4 above, it takes just one paragraph, and no switch.

- Input: paste `She said ‘We went to the Joneses, then saw Cats’ and left.`, which is shown with “ and ”. Type `'` after `Joneses`.
- Right: `She said “We went to the Joneses’, then saw Cats” and left.`, as the same key gives if the shown text is pasted afresh. She typed an apostrophe inside double quotes, and didn't touch the closing one.
- Seen: `She said “We went to the Joneses”, then saw Cats’ and left.`
- Also: pasting `She said 'We went to the Joneses', then saw Cats' and left.` gives the same. README.md says that a quotation that could end at either of two possessives is listed as a guess.
- Also: in British, paste `She said "We met the Joneses, in 1985" and left.`, and type `'` after `Joneses`. The closing quote becomes inches: `‘We met the Joneses’, in 1985″`.

**2. Converted copy can't be edited with the quotes that are shown.** In each case the page spoils a right edit, and lists a closed quotation as never closed. The first four come out right if the shown text is pasted afresh before the edit.

| Paste | Then | Right | Seen |
|-|-|-|-|
| `‘We saw last night,’ she said.` | type `'Cats' ` before `last` | `“We saw ‘Cats’ last night,”` | `“We saw “Cats’ last night,”` |
| `'We won. It was fair,' she said.` | type `⏎⏎"` after `won.`, and leave the text | `“We won.⏎⏎“It was fair,”` | `“We won.⏎⏎‘It was fair,”` |
| `'We won,' she said.` | delete the “, and type `"` | `“We won,”` | `“We won,’` |
| in British, `She sang "Cats" today.` | delete the ’, type `'`, and switch to American | `“Cats”` | `“Cats’` |
| `"We won." 'It was fair.'` | type a space over `” “` | `“We won. It was fair.”` | `“We won. It was fair.’` |

**3. Links are broken.** README.md says that web addresses and HTML tags are left alone.

- Input: `[Minutes](/news/2026-27/may.html)`, and `<a title="Home > News" href="/n">News</a>`
- Right: both unchanged.
- Seen: `[Minutes](/news/2026–27/may.html)`, whose en dash makes it a dead link, and `<a title="Home > News” href=”/n“>News</a>`. The second has three entries, all about quotations.

**4. In French, deleting a `?` leaves its gap behind, in every style.** So does deleting a `:` or a `%`.

- Input: in French, paste `Vraiment ? Oui`. Press Backspace after the `?`, type `.`, and switch to American.
- Right: `Vraiment. Oui`, as the same keys give in American, or in French if the copy had no space. README.md says that a mark and its spaces are deleted as one.
- Seen: `Vraiment . Oui`, in both styles. Copy that came with a thin space gives `Vraiment^. Oui`.

**5. A colon between two numbers doesn't follow the style.**

- Input: `Budget 2027 : 300 €. Lieu : Paris.`, and the same with no space before either colon.
- Right: `Budget 2027~: 300~€.` in French, and `Budget 2027: 300~€.` in American, by the table in “The styles.” README.md gives no exception, and this is no time or ratio.
- Seen: `Lieu` is set, but the first colon stays as it came. So French has `2027: 300`, or a space at which the line can break, and American has `2027 : 300`. `Samedi 12 : 14 h` and `Jour 1 : 20 km` do the same.

**6. A spaced range of feet or inches becomes a pause, and isn't listed.**

- Input: `Heights 5'2" - 5'4", pots 6" - 8", boards 10' - 12'.`
- Right: en dashes, as `6"-8"` gets, or at least listed guesses, as `6 - 8` gets. README.md says that a pause between two figures is listed.
- Seen: `Heights 5′2″—5′4″, pots 6″—8″, boards 10′—12′.`

**7. In French, the Delete key can't get past a gap.**

- Input: in French, paste `Vraiment ? Oui`, put the caret after `Vraiment`, and press Delete five times.
- Right: the `?` goes, and then what follows it, as in American.
- Seen: `Vraiment^? Oui`, with the caret where it was. Nothing is ever deleted.

**8. A rule of spaced hyphens gets em dashes.**

- Input: `News⏎- - -⏎Sports`, and `- - - - cut here - - - -`
- Right: both unchanged, as `---` and `* * *` are. None of these hyphens is a range, a minus or a dash.
- Seen: `News⏎- — -⏎Sports`, which is no longer a rule in Markdown, and `- — — — cut here — — — -`

### For the owner to decide

These look deliberate, or README.md names them, but each could hurt.

- A forgotten closing quote isn't pointed to if a possessive or a measure follows in the same sentence. `'The kids' toys are here, she said.` gives `“The kids” toys`, and `"Bring a 9" pan, she said.` gives `“Bring a 9” pan`, under “No quotation is left open.”
- A minus can be lost: `Balance: - $45.20` gives `Balance:—$45.20`, `She got "an A-"` gives `“an A—”`, and `10-3=7` gives `10–3=7`.
- Two numbers of one shape are a range even if the second is smaller: `Adults $10 - $5 for members` gives `$10–$5`, and `2026 - 1200 people came` gives `2026–1200`.
- A year that a word processor has curled the wrong way opens a quotation, unless “of” or “in” comes before it: `Jo Smith ‘87 won.` gives `Jo Smith “87 won.` It's listed as never closed, but each one in a list of alumni has to be mended by hand.
- Typing `-` over the en dash of `Room 2–14` does nothing, though typing a dash over a mark sets it by hand.
- If an input method composes a word again, a hand-set mark in it is given back: the hyphen of `2-14` became the dash of `2–145`. That was through Chromium's own calls for input methods, and not on a phone.
