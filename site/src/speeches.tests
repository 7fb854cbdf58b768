// Drawn speeches that are typed from start to end, with drawn interruptions.
import random
import ./cells { cells_of }
import ./changes { Change }
import ./draft { Draft }
import ./drawing { one_of }
import ./edits { Edited }
import ./keying { entered_over, keyed, left_alone }
import ./proofing { proofs_of }
import ./queries { queries_of }
import ./snapshot { snapshot_of }
import ./spans { Span }
import ./spelling {
  MarkSet, american_marks, copy_sets, double_keys, pair_keys, seen_keys, single_keys, spelled,
}
import ./styles { Style }
import ./typing { type_in }

// These are written for `spelled`, and each @ stands for some words.
const shapes: List<Text> = [
  "<We saw @,> she said.", "<@ and @,> she said.", "She said <@ and @> and left.", "<@. Then @.>",
  "<@ and @.\n\n<Then @,> she said.", "<@.\n\n<Then @.\n\n<So @.>", "<@,> she said, <and @.>",
  "We saw <@> with @.", "<We saw @>, she said.",
]

const phrases: List<Text> = [
  "we won", "Emma", "Cats", "it's on", "the girls' team", "the Joneses'", "get 'em now",
  "the '80s show", "Apollo 13", "(Cats) today", "(Emma)", "(James' hat trick)", "(Go,) he said",
  "(12 Days)", "a 12# pizza", "a rockin' band", "rock 'n' roll", "O'Neil's",
]

// What comes before the speech, and after it.
const places: List<(Text, Text)> = [
  ("", ""),
  ("", ""),
  ("It rained. ", "\n\nWe left."),
  ("<Yes,> I say. ", ""),
  ("It's <the kids' day>.\n\n", "\n\n<Go,> he said."),
  ("", "The boys' club left."),
  ("See <Dogs> too. ", "We left."),
  ("", " The boys' club left."),
  ("It rained. ", " <Go,> he said."),
]

// A `slip` goes back for a letter that was left out, and `retype` deletes one and types it again.
type Interruption = caret | slip | retype | switch | reload

// Some keys, and the interruption that comes after them.
type Stretch { keys: Text, is_pasted: Bool = false, then: Interruption? = none }

// `style` is the one that she finishes in, and `meant` is the whole text in American.
type Session { style: Style, head: Text, tail: Text, stretches: List<Stretch>, meant: Text }

// She may take to the quotes that she sees for the last stretch, or for each closing quote.
type Habit = own_keys | seen_at_last | seen_closers

// The keys that she's used to, with the likelier ones repeated.
const own_sets = [double_keys, double_keys, double_keys, single_keys, single_keys, pair_keys]

fn drawn_session(edit rng: random.Rng, habit: Habit) -> Session {
  (style, (head, tail)) = (one_of(edit rng, Style.all), one_of(edit rng, places))
  var plan = ""
  for char in one_of(edit rng, shapes).chars {
    if char == '@' { plan.add(one_of(edit rng, phrases)) } else { plan.push_char(char) }
  }

  if tail.bytes.first() is some('A'..='Z') { plan.add(" ") }
  (own, seen) = (one_of(edit rng, own_sets), seen_keys(style))
  cuts = List.filled_by(1 + rng.below(4), _ => 1 + rng.below(plan.size - 1)).sorted() + [plan.size]
  var stretches = List<Stretch>(), start = 0
  for end in cuts {
    if end == start { continue }
    keys = match habit {
      :seen_at_last if end == plan.size => seen
      :seen_closers => MarkSet { ..own, outer: (own.outer.0, seen.outer.1) }
      else => own
    }

    // What she sees isn't in a paste, and a switch would change it.
    kinds = Interruption.all.filter(kind => habit != :seen_closers or kind != :switch)
    stretches.push(Stretch {
      keys: spelled(plan[start..end], [keys]),
      is_pasted: keys == own and rng.below(4) == 0,
      then: if end < plan.size { one_of(edit rng, kinds) } else { none },
    })

    start = end
  }

  copy_keys = [one_of(edit rng, copy_sets)]
  Session {
    style,
    head: spelled(head, copy_keys),
    tail: spelled(tail, copy_keys),
    stretches,
    meant: spelled(head + plan + tail, [american_marks]),
  }
}

// The same keys, all typed or all pasted.
fn Session.in_one_go(self, is_pasted: Bool) -> Draft {
  keys = @stretches.map(stretch => stretch.keys).join("")
  Session { ..self, stretches: [Stretch { keys, is_pasted }] }.written()
}

// Each switch is to the next style.
fn Session.styles(self) -> List<Style> {
  switches = @stretches.count(stretch => stretch.then == :switch)
  List.filled_by(switches + 1, at => Style.all[(Int(@style) - switches + at).floor_mod(3)])
}

fn Session.written(self) -> Draft {
  var draft = Draft(cells_of(@head + @tail), @styles()[0])
  for stretch in @stretches {
    keys = stretch.keys.char_list().map(key => "{key}")
    slip = keys.find_last_where(key => stretch.then == :slip and key is "s" | "m" | "i")
    left = if slip is some(at) { keys[..at] + keys[at + 1..] } else { keys }
    (caret, text) = (@place_in(draft), left.join(""))
    draft = if stretch.is_pasted {
      entered_over(draft, Span { start: caret, end: caret }, text).draft
    } else {
      typed_at(draft, caret, text)
    }

    end = @end_in(draft)
    draft = match stretch.then {
      some(:slip) if slip is some(at) =>
        typed_at(draft, draft.shown_at(end - (left.size - at)), keys[at])
      some(:retype) => retyped(draft, end)
      some(:switch) => left_alone(draft).in_style(Style.all[(Int(draft.style) + 1) % 3])
      some(:reload) => snapshot_of(draft).restored()
      else => draft
    }
  }

  left_alone(draft)
}

// Where the speech ends in the copy, and where that's shown.
fn Session.end_in(self, draft: Draft) -> Int { draft.source.size - @tail.char_count() }

fn Session.place_in(self, draft: Draft) -> Int { draft.shown_at(@end_in(draft)) }

// The letter is the last that's before this place in the copy, and follows another.
fn retyped(draft: Draft, end: Int) -> Draft {
  for at in reverse 1..end {
    if draft.source[at - 1..=at].all(cell => cell.char is 'a'..='z') {
      span = draft.shown_between(at, at + 1)
      cut = type_in(draft, span, Change { span, text: "" })
      return typed_at(cut.draft, cut.caret, "{draft.source[at].char}")
    }
  }

  draft
}

fn typed_at(draft: Draft, caret: Int, keys: Str) -> Draft {
  keyed(Edited { draft, caret }, keys).draft
}

fn american(draft: Draft) -> Text { draft.in_style(:american).text() }

fn is_sound(draft: Draft) -> Bool { not queries_of(draft).any(query => query.concern.is_fault) }

// The limit: her keys work another way too, which keeps a ' after an s an apostrophe.
fn keeps_apostrophe(made: Draft, other: Draft) -> Bool {
  is_sound(made) and made.marks().any(mark => {
    mark.role == :apostrophe(:trailing)
      and made.source[mark.start - 1].char == 's'
      and other.cleanup.reading.mark_near(mark.start).role is :closing(_)
  })
}

fn Session.described(self, made: Draft) -> Text {
  keys = @stretches.map(stretch => {
    "{if stretch.is_pasted { "[pasted]" } else { "" }}{stretch.keys}[{stretch.then?.name else "end"}]"
  })

  "{@style.name}: {@head}|{keys.join("")}|{@tail} became {proofs_of(made.in_style(:american))}"
}

test "a speech whose keys are right when they're pasted is right with any interruptions" {
  set_time_limit(5m)
  var rng = random.new(1), wrong = List<Text>(), compared_count = 0, limited_count = 0
  for _ in 0..800 {
    session = drawn_session(edit rng, :own_keys)

    // What a paste gives can depend on the style, where it upsets the copy beside it.
    is_right = session.styles().all(style => {
      whole = Session { ..session, style }.in_one_go(true)
      american(whole) == session.meant and is_sound(whole)
    })

    if not is_right { continue }

    compared_count += 1
    made = session.written()
    if american(made) == session.meant and is_sound(made) {
      // It stays so when she next mends a letter.
      expect american(retyped(made, session.end_in(made))) == session.meant
    } else if keeps_apostrophe(made, session.in_one_go(true)) {
      limited_count += 1
    } else {
      wrong.push(session.described(made))
    }
  }

  expect wrong == []
  expect compared_count >= 500 and limited_count * 100 <= compared_count
}

test "it may have come unfinished, in the middle of the copy" {
  keys = each(` 'Cats' today," I say.`, ` the girls' team," I say.`)
  draft = Draft(cells_of("So. \"We saw\n\nWe left."), :british)
  made = typed_at(draft, 11, keys)
  expect proofs_of(made) == proofs_of(Draft(cells_of("So. \"We saw{keys}\n\nWe left."), :british))
}

test "one that she closes with the quotes that she sees is right, if it is when typed in one go" {
  set_time_limit(5m)
  var rng = random.new(1), wrong = List<Text>(), compared_count = 0, limited_count = 0
  for _ in 0..600 {
    session = drawn_session(edit rng, :seen_closers)
    straight = session.in_one_go(false)
    if american(straight) != session.meant { continue }

    compared_count += 1
    (made, pasted) = (session.written(), session.in_one_go(true))
    if american(made) == session.meant { continue }
    if keeps_apostrophe(made, straight) or (is_sound(pasted) and made.text() == pasted.text()) {
      limited_count += 1
    } else {
      wrong.push(session.described(made))
    }
  }

  expect wrong == []
  expect compared_count >= 350 and limited_count * 100 <= compared_count
}

test "she can finish a speech with the quotes that she sees, as if those had been pasted" {
  set_time_limit(5m)
  var rng = random.new(1), wrong = List<Text>(), compared_count = 0, listed_count = 0
  for _ in 0..600 {
    session = drawn_session(edit rng, :seen_at_last)
    last = session.stretches.size - 1
    begun = Session { ..session, stretches: session.stretches[..last] }.written()
    keys = session.stretches[last].keys
    afresh = typed_at(Draft(cells_of(begun.text()), begun.style), session.place_in(begun), keys)
    if american(left_alone(afresh)) != session.meant { continue }

    compared_count += 1
    made = session.written()
    if american(made) == session.meant { continue }
    pasted = session.in_one_go(true)
    if not queries_of(made).is_empty() or (is_sound(pasted) and made.text() == pasted.text()) {
      listed_count += 1
    } else {
      wrong.push(session.described(made))
    }
  }

  expect wrong == []
  expect compared_count >= 350 and listed_count * 25 <= compared_count
}
