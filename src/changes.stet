// Says which plates to move between one load and the next. Only the outermost can come off.
import ./loading { Plates }
import ./weights { Weight }

// What to do at each end. Both lists are in the order that the plates are handled.
pub data Change {
  strips_bar: Bool = false,  // Whatever is on the bar comes off first.
  off: List<Plates>,
  on: List<Plates>,
}

// What's on a bar before a change.
pub type Start = known(List<Plates>) | unknown

pub spec fn Start.could_be(self, plates: [Plates]) -> Bool {
  self is not :known(on_bar) or on_bar == plates
}

spec fn copies(count: Int, weight: Weight) -> [Weight] { range_list(0, count).map(_ => weight) }

spec fn singles(plates: [Plates]) -> [Weight] {
  plates.flat_map(these => copies(these.count, these.weight))
}

// The plates that come off are the outermost of `before`, and what's left, with those that go on,
// is exactly `after`.
pub spec fn leads_to(before: [Plates], change: Change, after: [Plates]) -> Bool {
  opaque
  on_bar = if change.strips_bar { [] } else { singles(before) }
  off = singles(change.off.reversed())
  left = on_bar.size - off.size
  left >= 0 and on_bar[left..] == off and on_bar[..left] + singles(change.on) == singles(after)
}

// Leaves out `count` of the innermost plates, which are all of one weight.
fn without_innermost(plates: [Plates], count: Int) -> List<Plates> {
  proved require not plates.is_empty() and 0 <= count <= plates[0].count
  claim singles(plates) == copies(count, plates[0].weight) + singles(result)

  left = plates[0].count - count
  if left == 0 { return plates[1..] }
  [Plates { weight: plates[0].weight, count: left }] + plates[1..]
}

// `before` and `after` go from the inside out. All that they start with in common stays on.
pub fn between(before: [Plates], after: [Plates]) -> Change {
  claim leads_to(before, result, after)

  var same = 0
  while same < before.size and same < after.size and before[same] == after[same] {
    invariant before[..same] == after[..same]

    same += 1
  }

  off = before[same..]
  on = after[same..]
  if off.is_empty() or on.is_empty() or off[0].weight != on[0].weight {
    return Change { off: off.reversed(), on }
  }

  staying = min(off[0].count, on[0].count)
  Change { off: without_innermost(off, staying).reversed(), on: without_innermost(on, staying) }
}

pub fn from_start(start: Start, after: [Plates]) -> Change {
  claim every before: List<Plates> {
    if start.could_be(before) { leads_to(before, result, after) }
  }

  match start {
    :known(before) => between(before, after)
    :unknown => Change { strips_bar: true, off: [], on: after }
  }
}
