import ./cells { cells_of }
import ./styles

test "runs follow marks and the depth of quotations, across paragraphs" {
  draft = Draft(cells_of("a \"b--c\n\n\"'d'\" e"), :american)
  lines =
    lines_of(draft, [], none).map(line => line.map(run => "{run.text}{run.look.depth}").join("|"))
  expect lines == ["a 0|“1|b1|—1|c1", "", "“1|‘2|d2|’2|”1| e0"]
}

test "the runs spell out the text" (text: Text, style: styles.Style) {
  draft = Draft(cells_of(text), style)
  lines = lines_of(draft, queries.queries_of(draft), draft.marks().first())
  expect lines.map(line => line.map(run => run.text).join("")).join("\n") == draft.text()
}

test "a gap is only counted in a style that has it" {
  expect count_of(Draft(cells_of("a? b !"), :french), :space) == 2
  expect count_of(Draft(cells_of("a? b !"), :british), :space) == 0
}

test "a moved stop is highlighted and counted, and shaded as the side that it's shown on" {
  (style, expected) = each(
    (styles.Style.american, "so 0|“1|a1|,1|”1| or 0|“1|b,1|”1"),
    (styles.Style.british, "so 0|‘1|a1|’1|, or 0|‘1|b1|’1|,0"),
  )
  draft = Draft(cells_of(`so "a", or "b,"`), style, moves_stops: true)
  runs = lines_of(draft, [], none)[0]
  expect runs.map(run => "{run.text}{run.look.depth}").join("|") == expected
  expect runs.filter(run => run.look.ink == :moved).map(run => run.text) == [","]
  expect count_of(draft, :moved) == 1 and count_of(draft.moving_stops(false), :moved) == 0
}
