// Finds the rows of closing quotes, which are all that a comma or period is ever moved across.
import ./cells { Cell }
import ./context { char_at }
import ./reading { Reading }

// A closing quote, with any space that it has, and where its quotation opens.
pub data Closing { start: Int, end: Int, opening: Int, is_by_hand: Bool }

// They touch, or have just a comma or period between them. The innermost is first.
pub data Row { closings: List<Closing> }

pub fn is_comma_or_period(char: Char) -> Bool { char is ',' | '.' }

// They're in the text's order.
pub fn closings_of(reading: Reading) -> List<Closing> {
  closings = reading.quotations.filter(quotation => quotation.is_closed).map(quotation => {
    mark = reading.mark_near(quotation.end - 1)
    is_by_hand = mark.role is :by_hand(_)
    Closing { start: mark.start, end: quotation.end, opening: quotation.start, is_by_hand }
  })

  closings.sorted_by(closing => closing.end)
}

pub fn rows_of(cells: [Cell], closings: [Closing]) -> List<Row> {
  var rows = List<Row>()
  for closing in closings {
    if rows.last() is some(row) and row.reaches(cells, closing.start) {
      rows[rows.size - 1].closings.push(closing)
    } else {
      rows.push(Row { closings: [closing] })
    }
  }

  rows
}

fn Row.reaches(self, cells: [Cell], at: Int) -> Bool {
  at == @end() or (at == @end() + 1 and is_comma_or_period(cells[@end()].char))
}

pub fn Row.start(self) -> Int { @closings[0].start }

pub fn Row.end(self) -> Int { @closings[@closings.size - 1].end }

// Where the commas and periods that touch it are.
pub fn Row.touched(self, cells: [Cell]) -> List<Int> {
  places = [@start() - 1] + @closings.map(closing => closing.end)
  places.filter(at => is_comma_or_period(char_at(cells, at)))
}

pub fn Row.count_before(self, at: Int) -> Int { @closings.count(closing => closing.end <= at) }

// Where the comma or period that's `at` this place would be, with this many of the quotes before
// it.
pub fn Row.place_for(self, at: Int, count: Int) -> Int {
  if count < @count_before(at) { return @closings[count].start }
  if count > @count_before(at) { @closings[count - 1].end - 1 } else { at }
}
