import ./cells { cells_of }
import ./styles

test "runs follow marks and the depth of quotations, across paragraphs" {
  draft = Draft(cells_of("a \"b--c\n\n\"'d'\" e"), :american)
  lines =
    lines_of(draft, [], none).map(line => line.map(run => "{run.text}{run.look.depth}").join("|"))
  expect lines == ["a 0|“1|b1|—1|c1", "", "“1|‘2|d2|’2|”1| e0"]
}

test "the runs spell out the text" (text: Text, style: styles.Style) {
  draft = Draft(cells_of(text), style)
  lines = lines_of(draft, queries.queries_of(draft), draft.marks().first())
  expect lines.map(line => line.map(run => run.text).join("")).join("\n") == draft.text()
}

test "a gap is only counted in a style that has it" {
  expect count_of(Draft(cells_of("a? b !"), :french), :space) == 2
  expect count_of(Draft(cells_of("a? b !"), :british), :space) == 0
}
