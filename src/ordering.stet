// Puts notes in order of first appearance. A note is known by its position in the old order, and
// `inner[note]` has the notes that the markers inside it lead to.

// Leaves out each item that has come before.
pub spec fn without_repeats(items: [Size]) -> [Size] {
  claim every item in items { result.has(item) }
  claim every item in result { items.has(item) }
  claim every at, item in result { not result[..at].has(item) }

  last = items.last() else return []
  before = without_repeats(items[..items.size - 1])
  if before.has(last) { before } else { before + [last] }
}

// Where the markers inside these notes lead, as a reader would meet them.
pub spec fn markers_inside(notes: [Size], inner: [List<Size>]) -> [Size] {
  notes.flat_map(note => if note < inner.size { inner[note] } else { [] })
}

// Each note is one that `cited` has, or that a marker in an earlier one leads to.
pub spec fn is_reached(order: [Size], cited: [Size], inner: [List<Size>]) -> Bool {
  every at, note in order {
    cited.has(note)
      or any earlier in order[..at] { earlier < inner.size and inner[earlier].has(note) }
  }
}

pub spec fn is_closed(order: [Size], inner: [List<Size>]) -> Bool {
  every note in order {
    note < inner.size and every target in inner[note] { order.has(target) }
  }
}

// Returns the notes that a reader can get to from `cited`, in the order that they're first met.
pub fn reading_order(cited: [Size], inner: [List<Size>]) -> List<Size> {
  claim result == without_repeats(cited + markers_inside(result, inner))
  claim without_repeats(cited).is_prefix_of(result)
  claim is_reached(result, cited, inner) and is_closed(result, inner)

  var order = List<Size>(), seen = Set<Size>(), done = 0
  for at, note in cited {
    invariant every other: Size { seen.has(other) == order.has(other) }
    invariant order == without_repeats(cited[..at])

    if seen.add(note) { order.push(note) }
  }

  while done < order.size {
    invariant 0 <= done <= order.size
    invariant every other: Size { seen.has(other) == order.has(other) }
    invariant order == without_repeats(cited + markers_inside(order[..done], inner))
    invariant without_repeats(cited).is_prefix_of(order)
    invariant is_reached(order, cited, inner)
    invariant every note in order[..done] {
      note < inner.size and every target in inner[note] { order.has(target) }
    }

    spec met = cited + markers_inside(order[..done], inner)
    spec before = order
    targets = inner[order[done]]
    for at, note in targets {
      invariant every other: Size { seen.has(other) == order.has(other) }
      invariant order == without_repeats(met + targets[..at])
      invariant before.is_prefix_of(order)
      invariant every i in before.size..order.size { targets.has(order[i]) }
      invariant every target in targets[..at] { order.has(target) }

      if seen.add(note) { order.push(note) }
    }

    prove order[..done + 1] == before[..done] + [before[done]]
    prove cited + markers_inside(order[..done + 1], inner) == met + targets
    done += 1
  }

  order
}
