import ./weights { Weight }

fn grouped(singles: [Weight]) -> List<Plates> {
  singles.chunks_by(weight => weight).map(run => Plates { weight: run[0], count: run.size })
}

test "a plate comes off to reach one inside it, even if it goes back on" {
  expect between(grouped([25, 25, 5, 2.5]), grouped([25, 10, 2.5]))
    == Change { off: grouped([2.5, 5, 25]), on: grouped([10, 2.5]) }
}

fn stack(counts: [Int]) -> List<Weight> {
  List<Weight>.filled(counts[0], 20) + List.filled(counts[1], 10) + List.filled(counts[2], 2.5)
}

test "agrees with taking off one plate at a time until the rest can stay" {
  var on_bar = stack([each(0..4), each(0..3), each(0..2)]), off = List<Weight>()
  wanted = stack([each(0..4), each(0..3), each(0..2)])
  change = between(grouped(on_bar), grouped(wanted))

  while wanted.first_items(on_bar.size) != on_bar { off.push(on_bar.remove(on_bar.size - 1)) }
  expect change == Change { off: grouped(off), on: grouped(wanted[on_bar.size..]) }
}
