// An unbreakable space is written as ~.
import random
import ./cells { cells_of, text_of }
import ./drawing { one_of }

fn moved_cells(cells: [Cell], style: Style) -> List<Cell> {
  with_stops_moved(cells, clean(cells, style), style)
}

// Each text is also checked against the rules that must hold.
fn moved(text: Str, style: Style) -> Text {
  cells = cells_of(text.replace("~", "\u{a0}"))
  (unmoved, once) = (clean(cells, style), moved_cells(cells, style))
  expect moved_cells(once, style) == once
  expect with_moves(unmoved.setting.cells, moves_between(unmoved.setting.cells, once)) == once
  expect clean(once, style).unset.size <= clean(unmoved.setting.cells, style).unset.size
  for passage in unmoved.unset {
    start = unmoved.setting.position_of(passage.start)
    expect once[start..].starts_with(cells[passage.start..passage.end])
  }

  text_of(once).replace("\u{a0}", "~")
}

test "a list of titles goes each way" {
  american = moved(`She sang 'Yesterday', 'Michelle', and 'a new one'.`, :american)
  expect american == "She sang “Yesterday,” “Michelle,” and “a new one.”"
  expect moved(american, :british) == "She sang ‘Yesterday’, ‘Michelle’, and ‘a new one’."
}

test "a speech keeps its stops in British, and its period in French" {
  text = `"We won," she said, "and it was fair." He called it "a fine day."`
  expect moved(text, :american)
    == "“We won,” she said, “and it was fair.” He called it “a fine day.”"
  expect moved(text, :british)
    == "‘We won,’ she said, ‘and it was fair.’ He called it ‘a fine day’."
  expect moved(text, :french)
    == "«~We won~», she said, «~and it was fair.~» He called it «~a fine day~»."
}

test "a period goes between two closing quotes, and back" {
  (style, shown) = each(
    (Style.british, "‘He called it “a fluke”.’"),
    (Style.french, "«~He called it “a fluke”.~»"),
  )
  expect moved(`"He called it 'a fluke.'"`, style) == shown
  expect moved(shown, :american) == "“He called it ‘a fluke.’”"
}

test "abbreviations keep their periods" {
  text = `It's "made in the U.S." We open "at 9 a.m.," not "at ten," and "approx." means "about."`
  expect moved(text, :british)
    == "It’s ‘made in the U.S.’ We open ‘at 9~a.m.’, not ‘at ten’, and ‘approx.’ means ‘about’."
}

test "an ending, an apostrophe, a prime and a tag aren't passed" {
  text = `We sang "Help!", then saw "the Joneses'". It's the girls'. The pan is 9". See <i>"Emma"</i>, too.`
  expect moved(text, :american)
    == "We sang “Help!”, then saw “the Joneses’.” It’s the girls’. The pan is 9\u{2033}. See <i>“Emma”</i>, too."
}

test "a stop stays if its quote would be read another way, and those round it still move" {
  text = `We sang "one," then "Rockin' Robin," then "two." And "three."`
  expect moved(text, :british) == "We sang ‘one’, then ‘Rockin’ Robin,’ then ‘two’. And ‘three’."
}

test "a stop stays if a hyphen would become a minus" {
  expect moved(`so "a,"-3 and "b," c`, :british) == "so ‘a,’-3 and ‘b’, c"
}

test "a period doesn't cross an apostrophe that finished text would take for a closing quote" {
  expect moved("‘We saw “Cats” at the Joneses’.’", :american) == "“We saw ‘Cats’ at the Joneses’.”"
  expect moved("‘We saw “the boys’ toys”.’", :american) == "“We saw ‘the boys’ toys.’”"
  expect moved("“We saw ‘the boys’ club’.”", :american) == "“We saw ‘the boys’ club.’”"
}

test "a move is kept if only the finished text is clear without it" {
  expect moved(`We saw "Apollo 13." The pan is 9".`, :british)
    == "We saw ‘Apollo 13’. The pan is 9\u{2033}."
}

test "the stops outside an unset passage still move" {
  unset = `For "this," we played "Keb' Mo' 2" long ago.`
  expect moved("{unset}\n\nAnd \"that,\" too.", :british) == "{unset}\n\nAnd ‘that’, too."
}

const scraps: List<Text> = [
  " \"", " \"", " '", "\"", "\"", "'", "'", "‘", "’", "“", "”", "«", "»", ",", ",", ".", ".", ",\"",
  "\".", ".'", "',", " ", " ", "\n", "a", " a", " Bee", " boys", " goin", "U.S", " 80s", "5", "-",
  "--", "...", "?", "<i>", "`",
]

fn without(text: Str, left_out: Str) -> List<Char> {
  text.char_list().filter(char => not left_out.char_list().has(char))
}

test "in any jumble, only stops and closing quotes change places, and only once" {
  set_time_limit(120s)
  var rng = random.new(1), moved_count = 0
  for _ in 0..2000 {
    jumble = List.filled_by(1 + rng.below(10), _ => one_of(edit rng, scraps)).join("")
    text = "So \"we{jumble}"
    for style in Style.all {
      unmoved = text_of(clean(cells_of(text), style).setting.cells).replace("\u{a0}", "~")
      once = moved(text, style)
      for left_out in [",.", "”’»~"] {
        expect without(once, left_out) == without(unmoved, left_out)
      }

      if once != unmoved { moved_count += 1 }
    }
  }

  // Moving nothing would keep all the rules.
  expect moved_count >= 500
}

test "a long paragraph with many stops to hold back isn't reread for each of them" {
  sentence = `We sang "one," then "Rockin' Robin," too. `
  expect moved(sentence.repeat(700), :british)
    == "We sang ‘one’, then ‘Rockin’ Robin,’ too. ".repeat(700)
}

// A rereading can join a row up, and a period that's moved can seem to begin an ellipsis.
test "two stops of one row don't both move" {
  text = each(`So "we - U.S,’.’ .”’`, `So "we 'a.' . . ."`, `"we 'U.S”.’, b`, `So "we,." . b`)
  _ = moved(text, each(Style.all))
}
