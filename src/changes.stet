// Says which plates to move between one load and the next. Only the outermost can come off.
import ./loading { Loading, Plates }

// What to do at each end. Both lists are in the order that the plates are handled.
pub data Change { off: List<Plates>, on: List<Plates> }

// Leaves out `count` of the innermost plates, which are all of one weight.
fn without_innermost(plates: [Plates], count: Int) -> List<Plates> {
  left = plates[0].count - count
  if left == 0 { return plates[1..] }
  [Plates { weight: plates[0].weight, count: left }] + plates[1..]
}

// `before` and `after` go from the inside out. All that they start with in common stays on.
pub fn between(before: [Plates], after: [Plates]) -> Change {
  var same = 0
  while same < before.size and same < after.size and before[same] == after[same] { same += 1 }

  off = before[same..]
  on = after[same..]
  if off.is_empty() or on.is_empty() or off[0].weight != on[0].weight {
    return Change { off: off.reversed(), on }
  }

  staying = min(off[0].count, on[0].count)
  Change { off: without_innermost(off, staying).reversed(), on: without_innermost(on, staying) }
}

// Returns the change that leads to each of `loadings` in turn, from a bar that has `start` on it.
pub fn along(start: [Plates], loadings: [Loading]) -> List<Change> {
  List.filled_by(loadings.size, at => {
    between(if at == 0 { start } else { loadings[at - 1].each_end }, loadings[at].each_end)
  })
}
