# Proper Quotes and Dashes

This page is for an editor who gets copy full of straight quotes and stray hyphens. As you type or paste, it works out what each mark means, and sets the proper quotation mark, apostrophe, prime, dash or unbreakable space in American, British or French style. It leaves your words alone, and points to the places that it isn't sure of.

It runs in the browser with no server, and saves your text there. It's written in Stet, whose pages are experimental, and has only been tried in Chromium.

## Start it

You need Stet, and node 22.15 or later. Run this in the project's folder, and open the address that it prints.

```sh
stet run --watch
```

## Clean up a piece of copy

The page first opens in American, with a sample. Click “Clear,” and paste this:

```text
"It's Jo's '90s show--she's 5'10" tall," he said. Open Mon. - Fri.
```

It's set at once. Click another style at the top, and the whole text is converted.

| Style | What the page shows |
|-|-|
| American | “It’s Jo’s ’90s show—she’s 5′10″ tall,” he said. Open Mon.–Fri. |
| British | ‘It’s Jo’s ’90s show – she’s 5′10″ tall,’ he said. Open Mon.–Fri. |
| French | « It’s Jo’s ’90s show — she’s 5′10″ tall, » he said. Open Mon.–Fri. |

With your own copy, which you can also type or open from a file, go on like this:

1. Read “Worth a look,” which lists quotations that are left open, stray marks, close calls and passages that the page couldn't set. For the example, it says “No quotation is left open.”
2. Click any mark to see why it was set that way. If it's wrong, pick another under “This mark,” and the page keeps your choice.
3. Turn on “Move commas and periods” if you want them on the style's side of a closing quote.
4. Click “Copy text,” or download the result.

## What's proved, and what's only tested

Stet's compiler **proves** that the cleanup never changes a letter or a digit, and that it keeps every mark that you've set by hand. It also proves that switching styles doesn't change what any mark is taken to mean, and that every quotation that the page finds open is listed.

Other rules are **checked on every call.** The cleanup makes sure that a second cleanup would change nothing, and that each mark comes out as what it was read to be, but for the few that rule 5 leaves out. Where that fails, it leaves the passage as it came and lists it. It's proved that nothing gets past those checks.

Whether a mark is read rightly in the first place is **only tested,** and so is the page round the rules, such as the caret, Undo and the browser's storage. The page can take an apostrophe for a closing quote, or a room number for a range, so read the result. “Limits” has the cases that are known to go wrong.

The rest of this file gives the rules in full, then the limits, and then a map of the code. In its examples, `⏎` is a line end.

## The rules

The **copy** is the text as it was typed or pasted. The page keeps it, and shows its **cleanup**, which is that text with its punctuation set. It's proved that a draft always holds the cleanup of its copy.

1. **Letters and digits are never changed.** Proved: the cleanup adds, removes and reorders none. That goes for every character but quotes, primes, dashes, dots and spaces. Typing, deleting and pasting change only those that they replace. That a minus or a decimal point is kept is only tested, and “Limits” has some that are lost.
2. **Running the cleanup twice gives the same text as running it once.** Checked on every call, with “Move commas and periods” on or off. The second run has the same style, and knows which marks were set by hand.
3. **Apostrophes stay apostrophes when styles switch.** Proved: a switch changes neither the copy nor what any mark is taken to mean. That each mark that's taken for an apostrophe comes out as ’ is checked on every call. An edit is another matter, since it can change what the marks round it are taken to mean.
4. **A mark that's set by hand is never overridden.** Proved:
   - The cleanup keeps each one, in its place among the letters, in every style.
   - Typing, deleting and pasting keep each one that they don't replace.
   - What's cut or copied in the text holds just the ones that were selected, and pasting that puts them back.
   - Setting one mark by hand, or giving it back, leaves the copy on each side alone.
   - What's saved for Undo and a reload keeps them all.

   It's only tested that the cleanup adds no space beside one, and so that “No space” is obeyed, and that setting one replaces no letter.
5. **Each mark comes out as what it was read to be.** Checked on every call.
   - A mark that's taken to open or close a quotation comes out as that style's quotation mark, unless it's set by hand. That leaves out a quotation that's never closed, with any inside it, which rule 7 lists. It also leaves out a stray, whose listing is only tested.
   - A prime, dash, ellipsis or space comes out as the style writes it, with two exceptions. A dash that breaks off may have other spaces round it, as in `so– yes`, and a dash directly after an opening mark may become another kind.
   - It's proved that each style has the characters that “The styles” gives it.
6. **A passage is only left unset for cause, and is then exactly as it came, and listed.** That it's as it came is checked on every call. Proved:
   - Each one is listed.
   - If simply writing each mark passes the checks of rules 2, 3 and 5, that's the result, and nothing is unset.
   - If some passages fail even by themselves, and leaving just those passes the checks, all the others are set, so long as a second cleanup would do the same. That leaves out a text in which no mark needs changing.
   - Unless the whole text is left, an unset passage crosses a paragraph's end only inside a quotation.

   That ordinary copy passes the checks is only tested. So is how much is left when one slip upsets another paragraph: of 6,000 jumbles of punctuation, at most 42 may be left by themselves, and at most 2 may unset the ordinary paragraphs round them, for all causes together.
7. **Every quotation that's left open is pointed to.** Proved: each one that the page finds is listed at its opening mark, however long the list is, and nothing else is called one. In every text, with pairs or without, there's a quotation for each opening mark, and a closing mark for each quotation that's called closed, leaving out just the ends that are set by hand. So if nothing is set by hand, one is listed for each opening mark that's left over. But a later apostrophe or measure can be taken for the forgotten closing mark. That's only listed as a guess if a sentence ends between the two, and that much is only tested.
8. **A keyboard that curls quotes makes no difference.** Proved for each key: with nothing selected, typing a curly quote leaves the same draft and caret as typing the straight one. A word that the keyboard puts in whole is only tested.
9. **Moving changes only where a comma or period stands among its closing quotes.** Proved:
   - With the switch on, the text is the same as with it off, but for the order of commas and periods among the ”, ’, » and unbreakable spaces that touch them. None of those that change places is set by hand.
   - The switch never changes the copy, so turning it off puts every stop back.
   - Placing a stop by hand, or giving it back, leaves all the rest of the copy as it was.
   - Given a row and which quotations are run in, each style asks for the place that “Commas and periods” gives.

   It's only tested that a stop gets to that place or has a reason to stay, that the ’ it crosses isn't an apostrophe, that none moves in an unset passage, and that one that's placed by hand stays on its side of the quotes.
10. **A pair of single marks comes out just as a `"` would.** That's only tested, and just this much is proved:
    - Only two single marks that touch, in a row of three at most, are taken for a pair, and never with a letter on each side. Neither is set by hand, or in what was taken for an address, a tag or code.
    - If no two single marks touch in the copy, and no edit has gone by the quotes that were shown, no pair is found in it.
11. **Choosing which quotes a correction or an interrupted speech goes by changes no character of the copy, and no mark that's set by hand.** Proved. That it chooses well, as “Editing” says, is only tested.

### What the proofs leave out

- **Whether a mark is read rightly is only tested.** That covers which marks are apostrophes, quotes, ranges or stops, which quotes belong together, and which quotations are run in. No proof stops the cleanup from changing punctuation that it should leave alone, such as that of an address, a tag or code. “Limits” has cases that go wrong.
- **Rules 2, 3 and 4 hold while the text stays in the page.** What's downloaded, taken by “Copy text” or pasted after a reload is plain text. It's read afresh, so a mark that was set by hand can then change.
- **The page round the rules is only tested.** That covers working out what an edit replaced and which spaces go with it, telling a key from a paste, recognizing a paste as what was cut, dragging, the caret, typing on between a stop and its quote or inside a pair, Undo's history, the browser's storage, and all that's drawn, including “Worth a look.” No proof rules out a crash or a hang.
- **Rules 3 and 5 don't say how a mark comes out in an unset passage.** They find each mark by the letters round it, so in a row of marks, which is which is only tested.
- **Rules 3, 5 and 6 are about the text before any stop is moved.** Rule 9 says how little that changes it. Once a stop has been moved, what rules 1 and 4 say of an edit holds because each edit is checked, and stops with an error if it fails.

Everything else is only tested. The tests have examples, generated stories whose right punctuation is known in each style, generated notices and speeches that mustn't be left unset, speeches and titles with their lines broken at random, newsletters with several slips, drawn copy whose apostrophes have to be read rightly or listed, copy among tags and addresses, drawn tags and comments that are wrapped anywhere, each kind of range with each spacing, pauses at line ends, smart keyboards against plain ones, pairs against double quotes, drawn corrections to copy in each style, drawn speeches with drawn interruptions, drawn sentences whose stops have a known place in each style, random editing sessions, and the page itself in Chromium.

## The styles

| | Quotations | A pause | Before `?` `!` `;` `%` | Before `:` |
|-|-|-|-|-|
| American | “a ‘b’ c” | a—b | no space | no space |
| British | ‘a “b” c’ | a – b | no space | no space |
| French | « a “b” c » | a — b | a thin unbreakable space | an unbreakable space |

A colon between two numbers is taken for a time or a ratio, and keeps the spaces that it came with, even in `Budget 2027 : 300 €`.

All three use primes for feet and inches, an en dash for a range, a true minus and an ellipsis, and tie titles, initials, units and page numbers to what they go with. Pasted copy is restyled even if it's already curled. The clipped words, months and weekdays that the page knows are English.

## Setting a mark by hand

A mark is set by hand if you pick it under “This mark,” take it from Insert, paste a proper mark by itself, or type a proper dash, prime or ellipsis. It keeps its exact shape in every style, and is queried if it stops matching its partner. A mark that was cut or copied from this text is pasted as it was, set by hand or not.

A keyboard may curl quotes and join hyphens by itself, so those are exceptions.

- A typed ‘ ’ “ or ” is read as the straight quote, even in a word that the keyboard puts in whole, and a typed « or » as a pasted one. It's only set by hand if it's typed over a selection of just one quote, apostrophe or prime, since that's a correction. A guillemet may be selected with its space.
- A dash that the keyboard puts in place of the hyphen before the caret, with nothing selected, is read as two hyphens. If the first was set by hand, it stays so.

## Quotations and apostrophes

- A quotation runs on if the next paragraph repeats its opening mark, or a later one closes it. Otherwise it's reported as open, and doesn't affect what follows. A line that begins in lower case isn't a new paragraph.
- Where a single quotation could end either after a figure or after a word, **it ends after the figure,** as in `‘Parents’ Night 2027’`. The copy only settles it for feet if two of these hold: the mark is straight, it reads as a length (`a 12' boat`, `12' long`), and the word doesn't look possessive or clipped. Otherwise it's listed as a guess.
- A quotation is listed as a guess if it's single and could end at either of two possessives, as in `'Cats' at the Joneses',`, but for two shapes that “Limits” has. So is one that has a whole sentence in it and then ends at what may be a possessive or a measure, since its real closing mark may have been forgotten.
- A clipped word and a later possessive or length aren't a quotation, however they're curled, as in `the ‘80s were the girls’ years`, `get 'em at Chris'` or `Hawai‘i with the girls’ team`. If there are only one or two words, or the first may begin a title, as in `‘Tis the season for kids’ toys`, they may be taken for one, and that's listed as a guess. So is a straight title that's taken for two apostrophes, as `'12 Days'` is.

E-mail breaks its lines anywhere. A quotation is **wrapped** if none of its lines ends with a sentence, and it closes within 1,000 characters. One that begins a line after a finished sentence may be a headline, so it also needs that line to stop midphrase, at a comma or a word such as “of,” or the next to begin with a figure.

- A wrapped quotation can end after a figure, unless that reads as a length, or after an s if the line stops midphrase. That's listed as a guess, unless it's a figure and the line stops midphrase.
- A wrapped quotation runs on past a possessive or a length, to a later mark that looks like neither and isn't before a name. That's listed as a guess, and so is a near miss.
- Wrapped or not, a single quotation runs on past what may be a possessive, round an inner quotation and up to the same mark in a later paragraph, if two of these hold: the marks are curled, the later one doesn't look like an apostrophe, and no line between them ends with a sentence. It's listed as a guess unless all three do. A mark between two words, as in `lil’ Al`, isn't taken for that later one. An inner quotation needs the last two, and is always listed.

### Two single marks

A **pair** is two single marks that touch, each straight or curled either way. It's read as one `"`, however it got into the text. So `''We won,''` gives “We won,” and `5'10''` gives 5′10″. Its partner may be another pair or a real double quote. It's one mark to highlight, count, delete, set by hand or move a stop across. In an unset passage it stays as it came.

Of three in a row, the pair is the first two if a gap comes before them or a word after them, and otherwise the last two. Four or more are read one by one. Backticks, marks that are set by hand, and those in an address, a tag or code are never part of a pair.

Two single marks with a letter directly on each side, as in `It''s`, are never a pair, however they're curled. They come out as two apostrophes, and the second is listed as a guess.

Single quotes can touch too, and the page writes them so itself: in British, `"'Tis so"` is `‘’Tis so’`. That has to survive a second cleanup. So **two marks stay two**

- if one opens or closes a quotation that has a lone single mark at its other end, and the second does too or is an apostrophe, as in `'At the Joneses''` and `'It was 'a fluke.''`. They're still a pair if that means inches or makes a sound quotation with another pair, or, unless both are curled, with a double quote.
- if they and their partner each look like the page's own. That's an empty quotation, as in `‘’ or ‘’`, or a clipped word and then a possessive or another, as in `‘’Tis the Joneses’’`.
- if both are curled, they don't mean inches or make a sound quotation, and the text has no other pair, as in `‘Catch-22’’s` and the unclosed `‘’Ave a go`.

A quotation is **sound** if it's closed, holds no stray and nothing that's left open, and has neither end in the middle of a word. If one end is a real double quote, the rest of the pair's line has no such fault either.

## Hyphens and dashes

- A hyphen between a whole number and a fraction less than one, as in `1-1/2`, stays a hyphen. So does that of the height `5'-6"`. `1/2-3/4`, `12/24-12/26` and `6"-8"` are ranges.
- Two hyphens between a number below zero and another, as in `-5°C--10°C`, are left as they are, since the second may be a minus.
- A hyphen just before a closing quote of any kind is a dash that breaks off, as in `'But I-'`, unless one word is quoted alone, as in `"un-"`, or it ends a list such as `"pre- and post-"`.
- A pasted en dash with an ordinary space on each side is read, and queried, as a spaced hyphen is. One after an unbreakable space is a pause.
- Where a line ends with a word and then a spaced hyphen, two hyphens, an em dash or a spaced en dash, and the very next line begins in lower case, that's a pause. It has the style's dash and the style's space before it, and no space after it. Only the single hyphen is listed as a guess. A number is a word here, and so is a word in quotes, but not one with other punctuation after it.

### Ranges

A range takes a closed-up en dash in every style. These shapes are ranges **however the hyphen is spaced,** unless it's a subtraction, which one between two times never is. If the second table makes one of them a range too, it's listed as that says.

| Shape | Examples | Listed as a guess |
|-|-|-|
| A year, and then the whole word “present,” in capitals or not | `1990 - present`, `2019-Present` | no |
| Two dates that each have a month, a day and a year, with or without weekdays before them | `Dec. 28, 2026 - Sunday, 3 Jan. 2027`, `12/28/26 - 1/3/27` | no |
| Two times | `9am - 5 p.m.`, `noon-2pm` | no |
| Two times with an h, up to 24 | `9h30-10h30`, `9 h 30 - 17h` | no |
| Two other amounts, the second larger, that each end in %, or in the same unit or sign of those that are tied to a number | `10% - 15%`, `5 kg-10 kg`, `5€ - 10 €` | if the hyphen has a space beside it |

A **time** is an hour from 1 to 12, with or without minutes, that ends in a.m., p.m., am or pm, with or without a space. So are the whole words “noon” and “midnight,” in capitals or not, with or without 12 or 12:00 before them. The noon of `noon-hour` isn't a whole word, and nor is the present of `present-day`. The closed-up hyphen of `9-noon` is a range, and isn't listed.

An **amount** may be below zero, or have a fraction. A comma or a space before three digits marks thousands, and any other comma is a decimal point, as is that of `0,125`. `lb` and `lbs` are one unit, and `°C` and `°F` are two.

Any other hyphen with **a space on each side** is a pause, unless it's a subtraction or has one of these shapes.

| Shape | Examples | Listed as a guess |
|-|-|-|
| Two years | `1990 - 1995` | no |
| Two months or two weekdays, with or without a day between them | `Mon. - Fri.`, `JAN. 5 - FEB. 2` | no |
| A month, and then a weekday and a date | `May 2 - Monday, May 3` | no |
| Two numbers after “pages,” “pp.,” “ages” or “aged” | `pages 4 - 9` | no |
| Two numbers that each have a colon, or a closed-up am, pm or h | `9:00 - 17:00` | no |
| Two numbers that each have a space before a.m., p.m., am or pm | `9 am - 17:00 pm` | no |
| Two sums that begin with the same one of $, £, € and ¥ | `$10 - $15` | no |
| An hour from 1 to 12, and then a time | `7:30 - 9 p.m.`, `9 - noon` | if the hour has no minutes |
| Two days from 1 to 31, the second later, with a month directly before or after them | `March 3 - 5`, `1st - 3rd Mar.` | yes |

A date and then a time, such as `March 3 - 7 p.m.`, is a pause. A spaced hyphen that's read as a pause between two figures is listed as a guess, but not one after a foot or inch mark.

Between two numbers, a hyphen or en dash with **a space only before it** is a range if it would be with a space on each side, as in `1990 -1995`, unless it's between sums and the second is smaller, as in `$100 -$15`. Otherwise it's a minus. Either is listed as a guess, but a hyphen in one of the shapes that are ranges however they're spaced is read and listed as that shape is. A number may have a unit here, and a sum may end in k, m, bn, thousand, million or billion.

## Commas and periods

“Move commas and periods” is off at first, and is remembered and undone as the style is. A **stop** is a comma or period that touches a row of closing quotes, and has no letter or digit directly after it. A guillemet's space isn't a gap.

| With the switch on | A comma goes | A period goes |
|-|-|-|
| American | before the whole row | before the whole row |
| British | out past each run-in quotation, and never in | the same |
| French | after the whole row | as in British |

A quotation is **run in** if it opens after a word or number with only spaces between, or directly follows a run-in quotation and its comma. One line end counts as a space if the quotation begins in lower case. It isn't run in if a sentence or paragraph ends earlier inside it.

Moved stops are highlighted and counted. A period that's moved out of a quotation that begins with a capital is listed as a guess.

**These aren't stops:** the dots of an ellipsis, spaced or not, and an abbreviation's period. That's one that touches its word, and

- follows an initial, which is a lone capital other than I, or the last letter of `U.S.` or `p.m.`, or
- ends etc., Inc., Ltd., Jr., Sr., or a shortened title, month or weekday that the page knows, or
- comes before a word in lower case on the same line, with no comma or period between.

**A stop stays**

- if its row has another stop, or a comma or period comes directly after it.
- if the quoted words end in ?, !, a dash or an ellipsis. The hyphen of `"un-"` isn't a dash.
- if there are no quoted words, as in `the "," key`.
- if it's a period, and would come up against another, or seem to join a spaced ellipsis.
- in an unset passage, an address or code.
- if moving it would make any mark read another way, as in the British `sang "Rockin' Robin," too`. Then it's listed.
- if it would go in across a ’ that came curled and only closes an inner quotation by a guess, as in the American `“We saw ‘Cats’ at the Joneses’.”` That's listed too.

The page moves a stop across closing quotes alone. It goes as far as an apostrophe, a prime, a stray, a quote that's set by hand, a tag or Markdown, and no further. “Limits” has the one exception.

**By hand.** Click a stop to see why it's there, and to put it “Inside” or “Outside” the whole row. It's then a mark that's set by hand, and stays there in every style, with the switch on or off, while its quotes follow the style. “Let the page decide” takes it back to where it was typed, for the page to place. Any stop can be placed so, even across a quote that's set by hand. The page only refuses, and says so, if that would change another mark or leave a passage unset in some style, as putting the comma of `"a,"-3` outside would make a minus.

## What's left alone

- Web and e-mail addresses, HTML tags, comments and entities, Markdown's `code`, fenced code and table rules, bullets, dates such as 2027-01-08 and the usual shapes of phone number are left alone.
- A comment runs from `<!--` to its `-->`. A tag may cross line ends, but not a blank line. To cross one it has to have a name and then only attributes, so `a<b, say "stop"⏎> Go` is prose.
- An address with no path or query ends with the letters after its last dot, if two hyphens, a dash or an apostrophe comes next, as in `jo@a.org--she's`. Only a dot with a letter after it counts, and not one after a #. A name such as `.xn--p1ai` is kept whole.
- A line is set the same inside HTML tags as without them, and a bullet or an emoji beside a quote isn't taken for a word.

## What's left unset

Some quotes would read another way once they were set, and so break rule 2, 3 or 5. That's usually a mark that's missing, as in the American `I loved 'Apollo 13' a lot," she said.` A few correct texts do it too, as “Limits” says. Rarely, a mark that isn't a quote would break rule 5, and the entry then says to set that one by hand.

**Only that passage is left as it came:** the paragraphs that the quotation, and any quotation round it, stand in. It has an entry of its own under “Worth a look.” All the other paragraphs are set, and so is that passage once it's mended, which for correct copy means setting its quotes by hand.

- A quotation that's never closed is left too, as a passage of its own, if the style's mark would pair it with a later stray or apostrophe and change that one's paragraph. The paragraphs between them are set.
- If a second cleanup still wouldn't leave the same text, the last resort is to leave all of it, and the entry says that nothing is set.

## Editing

**A mark and its spaces are deleted as one,** in every style, and whether or not it's set by hand. That goes for a `?` and its gap, unless the gap is itself set by hand. Backspace between the two only steps over the gap.

**The caret can't always be shown where you're typing.** Between the two marks of a pair, or between a stop and a quote that change places, it's shown after both. Until the caret is moved, the next key still goes between them. So `'Emma'` can be typed directly before a closing `'`, and typing `, and a cake` just before a closing quote gives what pasting it would. Where a stop has moved, Backspace removes the character that's shown before the caret. An edit between a moved stop and its quote is made as it's shown, so the stop then counts as typed on that side.

### Correcting converted copy

Copy may have come in other quotes than it's shown in, and **an edit works with the quotes that you see,** as well as with the keys that the copy came in. So an edit that comes out right in text that's pasted afresh comes out right in the same text converted from another style, or is listed.

The quotations round an edit are read both ways, and the page keeps the way that upsets less: fewer quotations left open, strays, and marks that turn into something else. In a tie it goes by what was shown. That's saved, and holds in every style.

- What you type in one go, without moving the caret, is read by the keys that you typed. The mark that's shown also closes a quotation that has no other.
- A correction may take several edits. Until its passage is sound again, the quotes count as they were shown before the first.
- Deleting a closing quote leaves its quotation open, and listed, rather than close it at an apostrophe or a prime that the copy left in no doubt. But you can cut a quotation back to an apostrophe, by deleting all that's after it.
- **One key can mean two things.** Inside single quotes, a `'` after a word may be an apostrophe or a new closing quote, as after `Joneses` in `‘We went to the Joneses, then saw Cats’`. If the copy came in double quotes it's taken for an apostrophe, and otherwise it usually closes the quotation. Either is listed as a guess if the other reading is nearly as good, until another edit settles it or it's set by hand. The page can choose wrongly.

### Interruptions

**A speech that you type from start to end comes out as its keys would if they were pasted in one go,** so long as that leaves no quotation open and no stray. You can break off any number of times, to move the caret, mend a letter, paste some of it, switch style or reload. That holds in every style, and wherever in the text the speech is. And a speech that comes out right when it's typed in one go comes out right with interruptions, unless its keys work both ways.

- After an interruption you can also finish it with the quotes that you see. So half a speech may be shown either way: the British `"We saw the girls' team` looks closed until its `"` comes.
- **The same keys can work both ways.** Then the page takes the way that keeps a `'` after an s an apostrophe, and otherwise the paste's. That may be listed as a guess. So in American, `'We saw the girls' team.⏎⏎"Then we left," she said.` is one speech if you break off after `saw`, and two if you don't.
- If each way keeps such an apostrophe, it's the paste's, unless that draws a quotation out past the end of a sentence. A quotation that you opened with a pair is closed by one, even after an s.
- You're going on with a speech if you type where you left off, at the end of the text, or at the end of a line where a quotation is left open. Any other edit is a correction, and so is a lone `'` after the last word, until another key follows it.

## Limits

Each key rereads the whole text. That suits a newsletter, at about 60 ms a key for 30,000 characters, but typing lags at 100,000. While a passage is unset, the cleanup does about four times the work. Moving commas and periods makes a key take about twice as long. A key that leaves a quote unmatched takes up to half as long again, and more if the text is one long paragraph. So does a quote in a speech that has been interrupted, and the key after it.

Setting a mark by hand mends any of the cases below. Those in the first list can give a wrong mark with nothing listed.

- The codes of `Room 2-14`, `550-1200` and `020 7946-0958` are taken for ranges, since listing every pair of numbers would list every real range too.
- A clipped word that the page doesn't know, as in `'Keb' Mo' live'`, can close a single quotation early. Two such marks can make one, as in `Toys 'R' Us`.
- A wrapped headline closes early if a possessive is followed by another quotation in the next line, as in `'The Boys' Club⏎"Emma" Chronicles'`.
- A pasted single quotation closes at a possessive before punctuation, if its real end could be a possessive too, as in `'We went to the Joneses', then saw Cats' and left.`
- A forgotten closing quote isn't pointed to if a possessive or a measure follows in the same sentence, as in `'The kids' toys are here, she said.`
- Curled pairs round a title whose first word could be clipped and whose last could be too, as in `‘’Till We Meet Again’’` and `‘’Round Robin’’`, stay four marks.
- A bullet is only left alone if it begins its line and has a space after it. That of `-2 pencils` becomes a minus, and that of `> - eggs` a pause. So do the inner hyphens of the rule `- - -`.
- A minus is lost in `Balance: - $45.20`, `"an A-"` and `10-3=7`. One is made in `3 May -5 June`, whose hyphen doesn't follow a number.
- A spaced range of feet or inches, as in `6" - 8"`, becomes a pause.
- An address needs a host to be left alone, so `/news/2026-27/may.html` gets an en dash, and a `'` that ends one is taken for the sentence's. The title of a Markdown link is set as prose, and so is what's between `<code>` or `<style>` tags. Two backticks that were typed for apostrophes make code of what's between them.

These are misread or left unset, but listed.

- The first mark of `1985"Hello"`, with its space missing, is read as inches, and the second is a stray.
- A real foot mark can be taken for a closing quote, as in `The ‘Osprey’ measures 12’`.
- A quotation can be run on to a measure in the next line, as in `He said, "Wait⏎Bring two 9" pans` and `Tickets for 'Cats'⏎The stage is 12' across`.
- British leaves `"Keb' Mo' 2" long ago` and `the "80s and 90s hits"` unset, and a quotation that begins `"80s` and runs on into another paragraph.
- British leaves `l'"ami"` unset, since `l’‘ami’` would read as an apostrophe that's struck twice. American does the same to an inner quotation.
- The first hyphen of `10%-12-5` leaves its passage unset.

An edit is read from its keys alone, and they can't always say what was meant.

- If you open a quotation with `"` in British, and in the same go close it with `'` after an s and before a word, that's taken for a possessive. The quotation is listed as open.
- In copy that two stray marks have made a quotation of, as in `don 't tell the boys' team`, mending the slip leaves them quotes, since they're shown so. Type them again.
- An input method that composes a word again replaces it, so a mark in it that was set by hand is given back.
- Typing on directly after a corrected quotation that ends the text can have it read by its keys. Paste `See 'Emma'` in American, change `Emma` to `12 Days`, and type ` today.` at the end. The quotes turn into apostrophes, and a guess is listed.

An interruption can still matter.

- Adding or deleting a quote anywhere but at the end of a speech is a correction, and what comes before it is then read as it's shown. So is a letter that changes how a quote is read, as the s of `girls'` does, if you only put it in once you've finished typing or begun another quotation.
- Typed with no interruption at all, a British `'` closes a `"` that has no other end in its paragraph, as in `"See the Joneses'.⏎⏎"Then we left."` That's listed as a guess. With an interruption it's an apostrophe, as in a paste.
- Changing to the quotes that you see partway through may fail if the paragraph had other quotes before you began, as in the British `"We saw "Emma",'`. The speech is then listed as open.
- With “Move commas and periods” on, a stop that follows the speech may have moved in across its last quote. If you then break off, you go on where the caret is shown, after both.

Finished text can look just like copy with pairs, and then only one of them can be read rightly. Typing `"` for the pair, or setting the single quotes by hand, mends these.

- Curled pairs round a clipped word and a possessive, as in `‘’80s hits’’`, stay four marks, with nothing listed. A pair that closes a quotation which a single mark opened, directly after a word, as in `'Hello''`, is an apostrophe and a closing quote.
- A curled pair with no partner, as in `‘’We won.`, stays two marks and is listed, until it's closed or the text has another pair.
- British leaves `“’Ave a go, lil’”` and `“’87 was rockin’”` unset and listed, since once set they'd read as `‘’We won’’` and `‘’60 Minutes’’` do. American does the same to an inner quotation. It takes an apostrophe at each end, or a quote that's missing or misread. For the same reason a stop may be held back, and in a jumble of strays two marks may come out as one.
- The pair of three marks is always the outer two. So `'He said ''Go'''` and `'He is 5'10'''` are misread, and listed. So is `''He is 5'10''''`, which ends in four.

The run-in rule sees only punctuation, and not the sense. Placing the stop by hand mends any of these.

- A whole sentence that's quoted with no comma or colon before it is taken to be run in, as in `She wrote "We won."` Its period is moved out, and that's only listed if it begins with a capital.
- A phrase or a title isn't run in if it begins a sentence, or comes after other punctuation, a tag or Markdown. So British leaves the stops of `"Emma," a novel`, `her song, "Yesterday."` and `See <i>"Emma,"</i> too`.
- A line inside a quotation that doesn't begin in lower case is taken for a new paragraph.
- An abbreviation that the page doesn't know is taken to end a sentence, unless a word in lower case comes next. One that it knows never is, and `"Plan B."` is taken to end in one.

Where the finished text reads an apostrophe or a stray as a closing quote, a second cleanup would move a stop across it. Rule 2 comes first, so the page makes that move at once, and lists it as a guess. It's rare, and usually means that a mark is missing, as in the American `'Go "to the Joneses'.'`

Some close calls are listed as guesses even when they're read rightly, such as `Friday 5 - 7 March`.

## The code

```sh
stet prove --thorough             # proves the claims
stet test --thorough --scripts    # runs the tests, which need Chromium
stet release                      # writes the site to site/dist
```

It's all in site/src. Only the last group has vars or views.

- **Shared** by the rest are `cells`, `marks`, `signs`, `spans`, `passages` and `context`.
- **Reading** says what each mark means, and knows no style. It begins in `reading`.
  - `verbatim` and `tags` hide what's left alone. `pairs` and `taken` each make a text (`joining`) with one cell for each quote.
  - `leans` says what a quote's neighbors suggest, and `nesting` pairs the quotes, with `quotes`, `wrapping` and `doubts`.
  - `dashes` reads the hyphens, with `line_ends` and `ranges`. A range's ends are read in `dates`, `times`, `sums` and `amounts`, or by their shape in `terms`, and those share `numbers`.
  - `spaces` finds the ties and the French gaps.
- **Setting** writes those marks, and checks them: `cleanup`, with `setting`, `styles` and `checking`.
- **Moving** puts the stops of the finished text in their places: `moving` and `moves`, with `stops`, `rows`, `run_ins` and `periods`.
- **Editing** keeps the copy as it was typed in a `draft`, which `snapshot` saves.
  - `changes` works out what was done in the field, `aiming` where it was meant to go, and `typing` what it puts in, with `answers`.
  - `edits` then makes it, with `tracing` and `held_spaces`. What it has to keep is in `keeping`.
  - `sights`, `weighing` and `ways` choose which quotes an edit goes by, and `edges` and `speeches` take an interrupted speech back to its keys.
  - `clips` has cuts and drags, and `placing` has the stops that are placed by hand.
- **Showing** works out what to draw: `queries`, `galley` and `explaining`.
- **The page** has its state in `editor`, its first text in `sample`, and its views in `app`, `toolbar`, `sheet`, `inspector`, `query_list` and `legend`.

The tests are in the .tests files, each named for a module or a subject, and `examples` runs this file's example. Five have only helpers: `proofing` pastes copy and reads it back, `keying` presses keys on a draft, `browsing` works the page, `drawing` makes random choices, and `spelling` has the tests' own table of each style's marks. That table, the tests' models and the claims' spec functions may look like copies of the code. Keep them apart from it, or one slip would change both.

Of Stet's parts it uses the look, icons, menus, toasts, tooltips, `uploads.FileButton`, `shortcuts.keys_of` and extra/undo. It leaves out these:

- `code_view.CodeField` doesn't wrap lines, which prose needs.
- `uploads.DropZone` also takes pasted files, and a word processor may put a picture on the clipboard beside its text.
- `shortcuts.Listener` leaves Ctrl+Z to a text field, and here the page has to handle that.
- extra/diff_view marks whole words in a view of its own, and here single marks are shown in place.
- extra/panes fills a fixed frame, and here the text grows down the page.
