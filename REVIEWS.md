# Reviews

## 2027-01-08, at d94937c

`⏎` is a line end, and `~` is an unbreakable space. Each case was seen in the built page, in Chromium. Text is pasted in American, and nothing is listed under “Worth a look,” unless the case says otherwise.

**Tried:** about 200 lines of notices, French, addresses, HTML and Markdown; 5,000 drawn texts with pairs, against the same with `"`; 4,300 random keys, cuts, pastes, hand-set marks, switches and undos in Chromium; two tabs, full storage, and files with a byte order mark or another encoding; eleven long texts, most of them awkward, and a book of 567,000 characters. Nothing panicked, no letter was lost, and no second cleanup changed a text. The book opened in 3 s, and took 1.4 s a key.

### Bugs, worst first

**1. An HTML tag that runs over a line end is broken.**

- Input: `<a href="https://a.org/news"⏎   class="button">Read more</a>`
- Right: unchanged. README.md says that HTML tags are left alone, and editors and mailers wrap long ones.
- Seen: `<a href=“https://a.org/news”⏎   class=“button”>Read more</a>`, so the link is dead.
- Also: `<!--⏎Draft note⏎-->` gives `<!—⏎Draft note⏎-->`, so a hidden note would be published.

**2. A range with a space only before its hyphen gets a minus.**

- Input: `Chair 1990 -1995. Ages 5 -12, 6 -8pm, $10 -$15.`
- Right: an en dash in each, as `9am -5pm` gets, or at least a listed guess. SPEC.md has the page tell a range from a minus, and none of these is below zero.
- Seen: `Chair 1990 −1995. Ages 5 −12, 6 −8pm, $10 −$15.`
- Also: the en dash of `Open 7:30 –9 p.m.` is replaced, to give `7:30 −9~p.m.`

**3. Bullets become minus signs and pauses.** README.md says that bullets are left alone.

- Input: `To bring:⏎-2 pencils⏎-1 ruler`, and the quoted list `> - eggs⏎> - milk`
- Right: both unchanged, or at least listed.
- Seen: `To bring:⏎−2 pencils⏎−1 ruler`, and `>—eggs⏎>—milk`

**4. An apostrophe that's typed in British becomes a closing quote in American.**

- Input: in British, paste `"We went to the Joneses.⏎⏎"Then we left," he said.` Type `'` after `Joneses`, and switch to American. Typing the whole text in British does the same.
- Right: `“We went to the Joneses’.⏎⏎“Then we left,” he said.`, since SPEC.md says that apostrophes stay apostrophes. That's what pasting the whole text gives, or typing it in American.
- Seen: `“We went to the Joneses”.⏎⏎“Then we left,” he said.` The entry “Is this still the same speaker?” goes away, and no guess is listed.

**5. Curled pairs round an ordinary title leave two stray apostrophes.**

- Input: `She sang ‘’Till We Meet Again’’ and ‘’Yesterday’’.`
- Right: `She sang “Till We Meet Again” and “Yesterday”.`, by the ticket. README.md excepts a clipped word and then a possessive or another clipped word, and “Again” is neither.
- Seen: `She sang “’Till We Meet Again’” and “Yesterday”.`
- Also: `The ‘’Round Robin’’ is at 9.` gives `The “’Round Robin’” is at 9.`

**6. Deleting a hand-set mark leaves its space behind, in every style.**

- Input: in French, paste `"oui" a`, and set the closing mark by hand as “Closing guillemet.” Press Backspace after it, type `"`, and switch to American.
- Right: `“oui” a`, with nothing set by hand. README.md says that a mark and its spaces are deleted as one.
- Seen: `«~oui~~» a`, and then `“oui~” a`, with one mark set by hand.
- Also: set the dash of `a - b` as “Spaced en dash,” and delete it. That leaves `a~ b`.

### For the owner to decide

These look deliberate, or README.md names them, but each could hurt.

**Work can be lost.**

- There's one draft for all tabs. Press Clear in a second tab and type there, and the first tab's text is replaced with no notice, and its Undo is disabled. Only the second tab can bring it back, until that's closed.
- After opening a file, a reload loses the old draft for good, since Undo isn't saved.
- Hand-set marks don't outlast “Copy text” and a paste, Download and Open, or a cut, a reload and a paste. The hand-set hyphen of `Room 2-14` comes back as `2–14`.

**A mark is wrong, with nothing listed.**

- A mark that's copied from the text is pasted as what was typed. Copy the `–` of `5–12`, paste it between `London` and `Paris`, and you get `London-Paris`. The same dash from another program stays `–`.
- An event whose name begins with a month or a weekday makes a range: `May 1–May Day parade`, `March 8–March for Women`, `Monday–Sunday school resumes`. But `Monday--Friday, 9am--5pm` gives two pauses.
- Unknown clipped words become quotations: `Get “er done at the farmers” market.`, `Toys “R” Us`, `“Keb” Mo’ live’`.
- Other markup is set as prose, and stops working: `[Tickets](https://a.org/t “Buy now”)`, `<code>git log—oneline</code>`, and `font-family: “Arial”; margin: −5px` in a `<style>`. An address that ends in `Truckin'` gets a ’.
- Two backticks that were typed for apostrophes make code of what's between them, so nothing is set in ``It`s a "fine" day - isn`t it?``
- A space that's typed before a closing quote stays after the caret has left, so Ctrl+A and Ctrl+C can take `“hello ”`.
- These are as “Limits” says: `Room 2–14`, `020 7946–0958`, the wrapped headline, `“’80s hits’”` and `“Hello’”`. The phone number `550-1200` is taken for a range too.

**The last ticket's “set as before” doesn't always hold.** British leaves `“’Ave a go, lil’”` unset and listed, though no two single marks touch in it.
