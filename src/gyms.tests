import ./sheet { Mistake }

const headings = "gym,item,kind,weight,count\n"

test "each gym has its own bars and plates" {
  found = read(
    headings
      + "A,bar,,20,\nB,plate,,5,2\na,Bar,Trap,25,1\nA,plate,,5,3\nA,bar,,15,0\nA,bar,trap,30,"
  )
  expect found.map(gym => gym.name) == ["A", "B"]
  expect found[0].kinds() == [Kind("barbell"), Kind("trap")]
  expect found[0].loadings(Kind("barbell")).map(built => weights.show(built.total)) == ["20", "30"]
  expect found[0].bar_weights(Kind("trap")).map(weight => weights.show(weight)) == ["25", "30"]
  expect found[1] == Gym { name: "B", line: 3, plates: [Plates { weight: 5, count: 2 }] }
}

test "a single gym needs no name" {
  expect read("item,weight,count\nbar,20,1") == [
    Gym { name: "", line: 2, has_bar_row: true, bars: [Bar { kind: Kind("barbell"), weight: 20 }] },
  ]
}

test "refuses a row that would have to be guessed at" {
  (row, message) = each(
    ("A,plate,,5.0,4", "plates of 5 are already listed for this gym"),
    ("A,plate,,10,", "count is blank"),
    ("A,plate,,10,-2", "count must be a whole number from 0 up, not \"-2\""),
    ("A,plate,trap,10,2", "only a bar has a kind, since a plate fits every bar"),
    ("A,plates,,10,2", "item must be bar or plate, not \"plates\""),
    (",plate,,10,2", "gym is blank"),
  )
  expect read("{headings}A,plate,,5,2\n{row}") fails Mistake { line: 3, message }
}
