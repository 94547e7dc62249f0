fn read(text: Str) -> List<Row> { rows(text, ["weight"], ["max_reps"]) }

test "reads what a spreadsheet exports" {
  found = read("\u{feff} Weight,Max Reps,Notes,\r\n 2.5 ,8,\"new, red\",\r\n,,,\r\n\r\n20,,,\r\n")
  expect found.map(row => (row.line, row.has("max_reps"))) == [(2, true), (5, false)]
  expect found[0].weight("weight") == 2.5
  expect found[0].whole_number("max_reps", 1) == 8
}

test "refuses a sheet of the wrong shape" {
  expect read("") fails Mistake { line: 1, message: "there's no \"weight\" column" }
  expect read("weight\n") fails Mistake { line: 1, message: "there are no rows below the headings" }
  expect read("weight,max_rep\n1,2") fails Mistake {
    line: 1,
    message: "the column \"max_rep\" isn't one of weight, max_reps, notes",
  }

  expect read("weight,\n2,5") fails Mistake {
    line: 2,
    message: "\"5\" is in a column that has no heading",
  }

  expect read("weight\n1\n2,5") fails Mistake { line: 3, .. }
}

test "a heading may have any i, but only once, and an unknown one is named with its own" {
  expect read("WEİGHT\n20")[0].weight("weight") == 20
  expect read("weight,weıght\n20,25") fails Mistake { line: 1, .. }
  expect read("weight,Sayı\n1,2") fails Mistake {
    line: 1,
    message: "the column \"sayı\" isn't one of weight, max_reps, notes",
  }
}

test "refuses a number that's out of range, or that it would have to round" {
  cell = each("0", "-5", "10000.001", "1.2345", "20kg", "99999999999999999999")
  expect read("weight\n{cell}")[0].weight("weight") fails Mistake { line: 2, .. }
}

test "a wrong heading is reported on the line that it's on" {
  expect read("\n\nwieght\n20") fails Mistake { line: 3, message: "there's no \"weight\" column" }
}

fn mistake_in(text: Str) -> Mistake? {
  _ = read(text).map(row => row.weight("weight")) catch mistake { return mistake }
  none
}

test "blank lines at the top move every kind of mistake down by as many" (blanks: u8) {
  (text, line) = each(
    ("max_reps\n5", 1),
    ("weight,colour\n20,red", 1),
    ("weight,Weight\n20,20", 1),
    ("weight\n", 1),
    ("weight,\n20,5", 2),
    ("weight\n20,5", 2),
    ("weight\n20\n\"5", 3),
    ("weight\n20\n\nheavy", 4),
  )
  expect mistake_in(each("\n", "\r\n").repeat(blanks) + text)?.line == line + blanks
}
