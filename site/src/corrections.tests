// Drawn corrections whose right result is known, made in copy that came in any style.
import random
import ./cells { cells_of }
import ./changes { Change }
import ./clips { clip_of, dragged }
import ./draft { Draft }
import ./drawing { one_of }
import ./edits { put }
import ./keying { entered_over, keyed, left_alone }
import ./proofing { proofs_of }
import ./queries { queries_of }
import ./snapshot { snapshot_of }
import ./spans { Span }
import ./spelling {
  MarkSet, american_marks, copy_sets, double_keys, seen_keys, single_keys, spelled,
}
import ./styles { Style }
import ./typing { type_in }

// These are written for `spelled`. Each [old|new] is one edit, and each @ stands for some words.
const corrections: List<Text> = [
  "<@ at the Joneses[|'], then @>", "<@ and the girls[|'] team and @>", "<@> at the Joneses[|']",
  "<@ and [|(Cats) ]then @>", "<@ and [|(]Cats[|)] then @>", "<@ and [(|]Emma[)|] then @>",
  "<@ and [(|(]Cats) then @>", "<@ and (Cats[)|)] then @>", "<@.[ |\n\n<]Then @>",
  "<@.[\n\n<| ]Then @>", "<@[|>] and [|<]@>", "<@[ and |> and <]@>", "<@[> and <| and ]@>",
  "<@[>|] and [<|]@>", "<@.[>|]\n\n<Then @>", "<@.[|>]\n\n<Then @>", "[<|<]@>", "<@[>|>]",
  "<@[|>] and @[>|]", "<@[>|] and @[|>]", "[|<]@ and [<|]@>", "<[Go home|Cats]> and <@>",
  "<[Emma|12 Days]>", "<@> and [|<Cats> and ]<@>", "[<|]@[>|]", "<@ and [|a 9# pan and ]@>",
]

const phrases: List<Text> = [
  "we won", "Emma", "Cats", "Dogs", "it's on", "the boys' club", "get 'em now", "the '80s show",
  "Apollo 13", "in 1985", "we read (Emma) aloud", "a 9# pan", "Go!",
]

const leads: List<Text> = ["", "She said ", "<Yes,> I say. ", "It's <the kids' day>.\n\nSee "]
const endings: List<Text> = [".", " today.", ", she said.", " and the girls' team.", ".\n\n<Go.>"]

// `at` is a place in the text as it was before any edit.
type Step { at: Int, removed: Int, added: Text }

type Correction { before: Text, after: Text, steps: List<Step>, selects: Bool }

fn drawn_correction(edit rng: random.Rng) -> Correction {
  var plan = one_of(edit rng, leads)
  for char in one_of(edit rng, corrections).chars {
    if char == '@' { plan.add(one_of(edit rng, phrases)) } else { plan.push_char(char) }
  }

  plan.add(one_of(edit rng, endings))
  var drawn = Correction { ..correction_of(plan), selects: rng.below(2) == 0 }
  if rng.below(2) == 0 { drawn.steps.reverse() }
  drawn
}

fn correction_of(plan: Str) -> Correction {
  var correction = Correction { before: "", after: "", steps: [], selects: false }
  for part in plan.split('[') {
    (first, rest) = part.cut(']')
    (removed, added) = first.cut('|')
    if added is some(keys) {
      correction.steps.push(Step { at: correction.before.size, removed: removed.size, added: keys })
    }

    correction.before.add("{removed}{rest else ""}")
    correction.after.add("{added else removed}{rest else ""}")
  }

  correction
}

// Where a place is shown, since French adds unbreakable spaces.
fn shown_place(draft: Draft, at: Int) -> Int {
  var place = 0, passed = 0
  for index, cell in draft.shown() {
    is_added = cell.char is '\u{a0}' | '\u{202f}'
    if is_added and index > 0 and draft.shown()[index - 1].char == '«' and passed <= at {
      place = index + 1
    } else if not is_added and passed < at {
      (place, passed) = (index + 1, passed + 1)
    } else if not is_added {
      break
    }
  }

  place
}

// The caret is moved before each edit. What goes is selected, and then deleted or typed over.
fn corrected(take draft: Draft, correction: Correction, keys: MarkSet) -> Draft {
  for index, step in correction.steps {
    // She would have to go by other marks now.
    if index > 0 and not draft.cleanup.unset.is_empty() { break }
    earlier = correction.steps[..index].filter(other => other.at < step.at)
    at = step.at + earlier.sum(other => other.added.size - other.removed)
    span = Span { start: shown_place(draft, at), end: shown_place(draft, at + step.removed) }
    presses = spelled(step.added, [keys])
    first = presses.first_chars(if step.removed > 0 and not correction.selects { 0 } else { 1 })
    draft = left_alone(keyed(entered_over(draft, span, first), presses[first.size..]).draft)
  }

  draft
}

fn is_right(draft: Draft, meant: Str) -> Bool {
  draft.in_style(:american).text() == spelled(meant, [american_marks])
}

fn guess_count(draft: Draft) -> Int { queries_of(draft).count(query => query.concern == :guess) }

// Only in British does one key make both an apostrophe and an outer quote.
fn is_owned_up_to(draft: Draft) -> Bool {
  (draft.style == :british and guess_count(draft) > 0) or not draft.cleanup.unset.is_empty()
}

test "an edit that's right in text that's pasted afresh is right in converted text, or is listed" {
  set_time_limit(120s)
  var rng = random.new(1), wrong = List<Text>(), compared_count = 0, guessed_count = 0
  for _ in 0..3000 {
    (correction, style) = (drawn_correction(edit rng), one_of(edit rng, Style.all))
    text =
      spelled(correction.before, List.filled_by(1 + rng.below(2), _ => one_of(edit rng, copy_sets)))
    (converted, keys) = (Draft(cells_of(text), style), seen_keys(style))
    afresh = corrected(Draft(cells_of(converted.text()), style), correction, keys)
    if not is_right(converted, correction.before) or not is_right(afresh, correction.after) {
      continue
    }

    compared_count += 1
    made = corrected(converted, correction, keys)
    if is_right(made, correction.after) { continue }
    if is_owned_up_to(made) {
      guessed_count += 1
    } else {
      wrong.push(
        "{style.name}: {text} became {made.in_style(:american).text()}, not {correction.after}"
      )
    }
  }

  expect wrong == []
  expect compared_count >= 1500 and guessed_count * 100 <= compared_count
}

test "the keys that the copy was typed with still work, wherever pasting the result would" {
  set_time_limit(120s)
  var rng = random.new(1), wrong = List<Text>(), compared_count = 0, guessed_count = 0
  for _ in 0..3000 {
    (correction, style) = (drawn_correction(edit rng), one_of(edit rng, Style.all))
    keys = one_of(edit rng, [double_keys, single_keys])
    text = spelled(correction.before, [keys])
    (draft, whole) =
      (Draft(cells_of(text), style), Draft(cells_of(spelled(correction.after, [keys])), style))
    if not is_right(draft, correction.before) or not is_right(whole, correction.after) { continue }

    compared_count += 1
    made = corrected(draft, correction, keys)
    if is_right(made, correction.after) { continue }
    if is_owned_up_to(made) {
      guessed_count += 1
    } else {
      wrong.push(
        "{style.name}: {text} became {made.in_style(:american).text()}, not {correction.after}"
      )
    }
  }

  expect wrong == []
  expect compared_count >= 1500 and guessed_count * 100 <= compared_count
}

test "a correction that's right stays so when she types on at the end of the text" {
  set_time_limit(120s)
  var rng = random.new(1), wrong = List<Text>()
  for _ in 0..1000 {
    (correction, style) = (drawn_correction(edit rng), one_of(edit rng, Style.all))
    (text, keys) = (spelled(correction.before, [one_of(edit rng, copy_sets)]), seen_keys(style))
    made = corrected(Draft(cells_of(text), style), correction, keys)
    if not is_right(made, correction.after) { continue }

    more = one_of(edit rng, [" It's on.", " The boys' club won.", "\n\n<Yes,> I say."])
    longer = corrected(made, correction_of("{correction.after}[|{more}]"), keys)
    if not longer.text().starts_with(made.text()) {
      wrong.push("{made.text()} became {longer.text()}")
    }
  }

  expect wrong == []
}

// Pastes the text, makes the edits that it marks, and gives that in American with what's listed.
fn proofed_after(style: Style, plan: Str) -> Text {
  correction = correction_of(plan)
  made = corrected(Draft(cells_of(correction.before), style), correction, seen_keys(style))
  expect snapshot_of(made).restored().marks() == made.marks()
  proofs_of(made.in_style(:american))
}

test "a ' that could be an apostrophe or the closing quote is listed" {
  expect proofed_after(:british, `"We went to the Joneses[|'], then saw Cats" today.`)
    == "“We went to the Joneses’[guess], then saw Cats” today."
  expect proofed_after(:british, "'We went to the Joneses[|'], then saw Cats' today.")
    == "“We went to the Joneses”[guess], then saw Cats’ today."
  expect proofed_after(:british, "\"We went to the Joneses[|'].\n\n\"Then we left.\"")
    == "“We went to the Joneses”[guess].\n\n“Then we left.”"
  expect proofed_after(:american, `"We saw 'the Joneses[|'], then Cats' today."`)
    == "“We saw ‘the Joneses’[guess], then Cats’ today.”"
}

test "so is one that's typed in one go with a \" that's shown as a single quote" {
  expect proofed_after(:british, "[|\"See the Joneses'.\n\n\"Then we left.\"]")
    == "“See the Joneses”[guess].\n\n“Then we left.”"
  expect proofed_after(:british, `[|"See the Joneses', then go." "Emma', I say.]`)
    == "“See the Joneses’, then go.” “Emma”, I say."
}

test "it isn't listed once her other keys settle it" {
  (open, close) = each(("\"", "\""), ("'", "'"))
  (first, second) = (each("Cats", "Hamlet"), each("Dogs", "Macbeth"))
  expect proofed_after(:british, "See {open}{first}[|'] and [|']{second}{close}.")
    == "See “{first}” and “{second}”."
  expect proofed_after(
    :british,
    "See {open}Hamlet[|'] and [|']{second}{close}.\n\n{open}Go.{close}",
  ) == "See “Hamlet” and “{second}”.\n\n“Go.”"
  expect proofed_after(:british, "See {open}{first}[|'] and {second}[{close}|] today.")
    == "See “{first}” and {second} today."
  expect proofed_after(:british, "See {open}{first}[|'s] and {second}{close} today.")
    == "See “{first}’s and {second}” today."
}

test "a ' at the very end of the text is a correction too" {
  expect proofed_after(:american, "See 'Cats' at the Joneses[|']") == "See “Cats” at the Joneses’"
  expect proofed_after(:british, `See "a 9" pan["|']`) == "See “a 9\u{2033} pan”"
}

test "a guess stays listed while she types on after the next paragraph" {
  made = corrected(
    Draft(cells_of("« In 1985 ».\n\n« Go. »"), :american),
    correction_of("<In 1985[>|>]"),
    double_keys,
  )
  longer = corrected(made, correction_of("<In 1985>.\n\n<Go.>[| So.]"), double_keys)
  expect proofs_of(longer) == "“In 1985”[guess].\n\n“Go.” So."
}

test "an apostrophe only closes a quotation that's cut back to it" {
  expect proofed_after(:british, `"The boys' team won,["|] she said.`)
    == "“[left_open]The boys’ team won, she said."
  expect proofed_after(:american, `"Bring a 9" pan,["|] she said.`)
    == "“[left_open]Bring a 9\u{2033} pan, she said."
  expect proofed_after(:british, `"The boys'[ team"|] won[|, I say].`) == "“The boys” won, I say."
}

test "an edit to the words leaves each mark as it was read, and each guess listed" {
  expect proofed_after(:british, `"I'm lil' Al's [pal|friend]" here`)
    == "“I’m lil’ Al’s friend” here"
  expect proofed_after(:british, `"[Emma|Cats]" at the Joneses', too`)
    == "“Cats” at the Joneses’, too"
  expect proofed_after(:american, "'[the|all] boys' toys' sold") == "“all boys”[guess] toys’ sold"
}

test "the quotes that are shown follow a switch between two edits, and a new outer quotation" {
  first = corrected(
    Draft(cells_of("'We saw Cats,' I say."), :american),
    correction_of("'We saw [|(]Cats[|)],"),
    double_keys,
  )
  second =
    corrected(first.in_style(:british), correction_of("'We saw (Cats[)|)],[>|>]"), single_keys)
  expect proofs_of(second.in_style(:american)) == "“We saw ‘Cats’,” I say."

  wrapped = corrected(
    Draft(cells_of(`See "Cats" now.`), :american),
    correction_of("[|<]See (Cats) now.[|>]"),
    double_keys,
  )
  expect proofs_of(corrected(wrapped, correction_of("<See (Cats[)|)]"), double_keys))
    == "“See ‘Cats’ now.”"
}

test "a quote that's set by hand is matched as it's shown" {
  draft = Draft(cells_of("'We won,' she said."), :american)
  pinned = draft.set_by_hand(draft.marks()[1], :close_double)
  expect proofs_of(corrected(pinned, correction_of("[<|<]"), double_keys)) == "“We won,” she said."

  span = Span { start: 0, end: 1 }
  expect proofs_of(type_in(draft, span, Change { span, text: "“" }).draft) == "“We won,” she said."
}

test "a quote that's copied or dragged is still the one that was shown" {
  draft = Draft(cells_of(`'Go,' I say. "Now.`), :american)
  (closer, end) = (Span { start: 4, end: 5 }, Span { start: 18, end: 18 })
  expect proofs_of(put(draft, end, clip_of(draft, closer).source).draft) == "“Go,” I say. “Now.”"
  expect proofs_of(dragged(draft, closer, 18).draft) == "“[left_open]Go, I say. “Now.”"
}

test "an edit goes by the quotes that are shown while stops are moved" {
  draft = Draft(cells_of("We saw 'the Joneses, then Cats'."), :american, moves_stops: true)
  made = corrected(draft, correction_of("We saw <the Joneses[|']"), double_keys)
  expect proofs_of(made) == "We saw “the Joneses’, then Cats.”"
}

test "a mark is still read afresh when a slip beside it is mended, or its word is changed" {
  (plan, meant) = each(
    ("I don[ |]'t know.", "I don’t know."),
    (`A 9[ |]" pan.`, "A 9\u{2033} pan."),
    ("'T[|i]s so.", "’Tis so."),
    ("The [12|kids]' boat.", "The kids’ boat."),
    ("See '[90s|Cats',] too.", "See “Cats”, too."),
  )
  expect proofed_after(each(Style.american, :british), plan) == meant
}
