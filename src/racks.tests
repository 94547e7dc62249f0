import random
import ./cards
import ./drawn
import ./weights { max_weight, show }

test "a gym's loads stop at the heaviest that the plan allows one of its printed clients" {
  rows = ["A", "B", "C"].map(gym => "{gym},bar,20,1\n{gym},plate,10,999\n")
  inventory = gyms.read("gym,item,weight,count\n" + rows.join(""))
  client_rows = "Ana,A,Squat,100\nAna,A,Curl,900\nBo,A,Squat,50\nCy,B,Squat,99.999\nDi,C,Squat,900"
  listed = clients.read("client,gym,lift,best\n" + client_rows, inventory)
  plan_rows = "Squat,1,64,3,5,25\nSquat,2,70,3,5,"
  whole = plan.read("lift,week,percent,sets,reps,overshoot_percent\n" + plan_rows)

  found = for_clients(whole.progressions, listed[..3], inventory, :cards)
  expect found.map(rack => rack.loads[0].loadings.map(built => show(built.total)).join(" "))
    == ["20 40 60 80", "20 40 60", "20"]
}

test "a card is the same as it would be with every load of the gym" (seed: u64) {
  var rng = random.new(seed)
  bars = List.filled_by(1 + rng.below(3), _ => "bar,{drawn.bar(edit rng)},1\n")
  plates = drawn.stock(edit rng).map(these => "plate,{these.weight},{these.count}\n")
  inventory = gyms.read("item,weight,count\n" + (bars + plates).join(""))
  bests = ["Squat", "Press"].map(lift => "Ana,{lift},{drawn.best(edit rng)}\n")
  listed = clients.read("client,lift,best\n" + bests.join(""), inventory)
  progressions = [("Squat", "top"), ("Press", ""), ("Squat", "light")].map(((lift, series)) => {
    Progression { lift, series, kind: Kind("barbell"), steps: drawn.steps(edit rng) }
  })

  rack = for_clients(progressions, listed, inventory, each(Purpose.all))[0]
  expect cards.card(progressions, listed[0], rack)
    == cards.card(progressions, listed[0], Rack(inventory[0], max_weight, :cards))
}

test "only sessions need each bar by itself, and bars of one weight are worked out once" {
  gym = gyms.read("item,kind,weight,count\nbar,,20,1\nbar,,15,1\nbar,trap,20,1")[0]
  kinds: List<Bars> = [:of_kind(Kind("barbell")), :of_kind(Kind("trap"))]
  expect Rack(gym, 100, :cards).loads.map(one => one.bars) == kinds
  expect Rack(gym, 100, :sessions).loads.map(one => one.bars)
    == kinds + [Bars.of_weight(20), :of_weight(15)]
}
