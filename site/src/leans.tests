import ./cells { cells_of }

fn first_lean(text: Str) -> Lean {
  cells = cells_of(text)
  lean_at(cells, cells.find_where(cell => family_of(cell.char) is not none) else panic("no quote"))
}

test "a mark leans toward the word that it touches, however it's curled" {
  expect first_lean(each(`"a`, `("a`, `a--"b`, `*"a`, "a ”b", "'a", "« a")) == :opens
  expect first_lean(each(`a"`, `a," b`, `a"--b`, "a“ b", "a.'", "a »")) == :closes
  expect first_lean(each(`a " b`, `a--" b`, "a—“ b")) == :either
}

test "a single mark may drop a letter" {
  expect first_lean(each("don't", "l'été", "1990's", "Inc.'s")) == :settled(:apostrophe(:inside))
  expect first_lean("rock 'n' roll") == :settled(:apostrophe(:leading))
  expect first_lean("the letter 'n' is") == :may_open(:apostrophe(:leading))
  expect first_lean(each("'Tis", "the ‘90s", "'cause")) == :may_open(:apostrophe(:leading))
  expect first_lean(each("boys' club", "goin' home"))
    == :may_close(:apostrophe(:trailing), :yielding)
}

test "a mark after a digit may be a measure" {
  expect first_lean(each("5'10", "8'x10")) == :settled(:feet)
  expect first_lean(`12" pizza`) == :may_close(:inches, :yielding)
}
