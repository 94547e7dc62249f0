const two_gyms: List<Gym> = gyms.read("gym,item,weight,count\nClub,bar,20,\nGarage,bar,20,")

test "a client's rows are gathered, however the names are typed" {
  rows = "Zoë,garage,Squat,82.5\nBo,Club,Squat,140\nZOË,Garage,Bench,45"
  [zoe, bo] = read("client,gym,lift,best\n{rows}", two_gyms) else panic("there are two")
  expect zoe.name == "Zoë" and zoe.gym == 1 and bo.gym == 0
  expect zoe.best("squat") == 82.5 and zoe.best("bench") == 45
  expect bo.best("bench") is none
}

test "the gym can be left out if there's only one" {
  expect read("client,lift,best\nBo,Squat,140", two_gyms[..1])[0].gym == 0
}

test "refuses a row that would have to be guessed at" {
  (row, message) = each(
    ("Bo,Club,squat,150", "Bo already has a best for squat"),
    ("Bo,Garage,Bench,90", "Bo is already listed at another gym"),
    ("Cy,Shed,Bench,90", "the inventory has no gym called \"Shed\""),
    ("Cy,,Bench,90", "the inventory has several gyms, so name one for gym"),
    ("Cy,Club,Bench,", "best is blank"),
  )
  expect read("client,gym,lift,best\nBo,Club,Squat,140\n{row}", two_gyms) fails Mistake {
    line: 3,
    message,
  }
}
