import ./cells { cells_of, text_of }
import ./setting { set_marks }

fn curled(text: Str) -> Text {
  cells = cells_of(text)
  text_of(set_marks(cells, read_quotes(cells).marks, :american).cells)
}

fn left_open(text: Str) -> List<Text> {
  cells = cells_of(text)
  open = read_quotes(cells).quotations.filter(quotation => not quotation.is_closed)
  open.map(quotation => text_of(cells[quotation.start..quotation.end]))
}

test "quotations alternate by depth, whatever marks they came in" {
  expect curled(`"a 'b "c" d' e"`) == "“a ‘b “c” d’ e”"
  expect curled(`'a "b" c' and « d »`) == "“a ‘b’ c” and “d”"
  expect curled(`"He said "hi" to me"`) == "“He said ‘hi’ to me”"
  expect curled(`" oui " et ""`) == "“oui” et “”"
}

test "an apostrophe neither opens nor closes a quotation" {
  expect curled(`"'Tis the '90s, get 'em"`) == "“’Tis the ’90s, get ’em”"
  expect curled("'The boys' club is goin' under,' he said")
    == "“The boys’ club is goin’ under,” he said"
  expect curled("'Cats' and 'Dogs' are the boys' films") == "“Cats” and “Dogs” are the boys’ films"
  expect curled("'Cause and effect,' 'cause I can") == "“Cause and effect,” ’cause I can"
  expect curled("rock 'n' roll has the letter 'n' in Hawai‘i")
    == "rock ’n’ roll has the letter “n” in Hawai‘i"
}

test "feet and inches are told from closing marks" {
  expect curled(`"He is 6'2"," she said`) == "“He is 6′2\u{2033},” she said"
  expect curled(`"a 12" pizza"`) == "“a 12\u{2033} pizza”"
  expect curled(`"Route 66" and "1984"`) == "“Route 66” and “1984”"
  expect curled(`an 8'x10' shed`) == "an 8′x10′ shed"
  expect curled(`a 2½" nail`) == "a 2½\u{2033} nail"
}

test "nested quotations run on across paragraphs" {
  text = "\"One 'two.\n\n\"'Three,' four.\n\n\"Five.\" Six \"seven\""
  expect curled(text) == "“One ‘two.\n\n“‘Three,’ four.\n\n“Five.” Six “seven”"
  expect left_open(text).is_empty()
  expect curled("\"One.\n\nTwo 'b'.\n\nThree.\"") == "“One.\n\nTwo ‘b’.\n\nThree.”"
  expect curled("'The big\ndogs' bark") == "“The big\ndogs” bark"
}

test "a quotation that's left open is found, and doesn't upset the next" {
  expect left_open("\"One.\n\nTwo \"three\"") == ["\"One."]
  expect curled("\"One.\n\nTwo \"three\"") == "“One.\n\nTwo “three”"
  expect curled("'One.\n\nTwo \"Keb' Mo\"") == "“One.\n\nTwo “Keb’ Mo”"
  expect left_open(`"One, he said. "Two."`) == [`"One, he said. `]
  expect left_open(`"One 'two three."`) == ["'two three."]
  expect left_open("\"One.\n\"Two.") == ["\"One.\n\"Two."]
}

test "a mark that closes nothing is a stray" {
  expect read_quotes(cells_of(`one."`)).marks.map(mark => mark.role) == [:stray(:close_double)]
}
