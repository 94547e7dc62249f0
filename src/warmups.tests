import ./gyms { Kind }
import ./plan { Aim }
import ./weights { show }

// `aims` are the warm-ups of a row of `total`, on a bar of 20.
fn loads_for(aims: [Aim], total: Weight, gym_rows: Str) -> Text {
  gym = gyms.read("item,weight,count\nbar,20,1\n{gym_rows}")[0]
  row = gym.loadings(Kind("barbell")).first_where(built => built.total == total)
    else panic("the row can be built")
  kept = load(aims.map(aim => Warmup { reps: 5, aim }), row, Rack(gym, total, :sessions))
  kept.map(loaded => show(loaded.loading.total)).join(" ")
}

test "a simpler load may be exactly 10 points under, and no more" {
  stock = "plate,15,4\nplate,2.5,8"
  expect loads_for([:share(60)], 100, stock) == "50"
  expect loads_for([:share(60.01)], 100, stock) == "55"
}

test "a warm-up may reach its percentage, and not pass it" {
  expect loads_for([:share(60)], 100, "plate,20,4") == "60"
  expect loads_for([:share(59.99)], 100, "plate,20,4") == "20"
}

test "of loads with as few plates, a warm-up takes the heaviest" {
  expect loads_for([:share(60)], 100, "plate,20,4\nplate,15,2") == "60"
}

test "a warm-up passes over a simpler load that an earlier one has" {
  expect loads_for([:share(50), :share(60)], 100, "plate,15,4\nplate,2.5,8") == "50 55"
}

test "the empty bar is a warm-up once, unless it's the row's load" {
  expect loads_for([:bar, :share(25), :share(60)], 100, "plate,20,4") == "20 60"
  expect loads_for([:bar, :share(99.99)], 20, "plate,20,4") == ""
}

test "a fixed weight gets the heaviest load that doesn't pass it, however many plates that takes" {
  stock = "plate,15,4\nplate,2.5,8"
  expect loads_for([:fixed(55)], 100, stock) == "55"
  expect loads_for([:fixed(59.999)], 100, stock) == "55"
  expect loads_for([:fixed(54.999)], 100, stock) == "50"
}

test "a fixed weight is left out if the empty bar is over it" {
  expect loads_for([:fixed(19.999)], 100, "plate,20,4") == ""
  expect loads_for([:fixed(20)], 100, "plate,20,4") == "20"
}

test "a fixed weight is left out unless its load is lighter than the row" {
  stock = "plate,15,4\nplate,2.5,8"
  expect loads_for([:fixed(79.999)], 80, stock) == "70"
  expect loads_for([:fixed(each(80, 84, 85, 10_000)), :share(65)], 80, stock) == "50"
  expect loads_for([:fixed(20)], 20, stock) == ""
}

test "a fixed weight is left out unless its load is heavier than the earlier warm-ups" {
  stock = "plate,15,4\nplate,2.5,8"
  expect loads_for([:bar, :fixed(24)], 100, stock) == "20"
  expect loads_for([:fixed(50), :fixed(54), :fixed(55)], 100, stock) == "50 55"
  expect loads_for([:share(50), :fixed(each(40, 50)), :share(55)], 100, stock) == "50 55"
}

test "a percentage goes above an earlier fixed weight, or is left out" {
  stock = "plate,15,4\nplate,2.5,8"
  expect loads_for([:fixed(50), :share(60)], 100, stock) == "50 55"
  expect loads_for([:fixed(60), :share(60)], 100, stock) == "60"
}
