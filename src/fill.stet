// A calendar that's filled with ordinary stays, and what changes when a group takes some rooms.
import ./mix { Kind, earned, fits, is_best }
import ./solver { Solver }

pub type Fill { pub readonly kinds: List<Kind>, pub readonly free: List<Int>, solver: Solver }
  claim is_best(@kinds, @free, @solver.taken)

pub fn Fill.new(take kinds: List<Kind>, take free: List<Int>) -> Fill {
  solved = Solver.new(kinds, free)
  check(kinds, free, solved)
  Fill { kinds, free, solver: solved }
}

fn check(kinds: [Kind], free: [Int], solved: Solver) {
  claim is_best(kinds, free, solved.taken)

  if not mix.is_shown_best(kinds, free, solved.taken, solved.prices()) {
    panic("the solver missed the best mix")
  }
}

// How many stays of each kind get a room if there's no group.
pub fn Fill.without_group(self) -> [Int] { @solver.taken }

// How many get a room if a group has these counts of rooms, on the nights from `first` on.
pub fn Fill.with_group(self, first: Size, counts: [Size]) -> List<Int> {
  require first + counts.size <= @free.size

  claim is_best(@kinds, left_free(@free, first, counts), result)

  // Giving up rooms never shows as a gain, which would price a group below its cost.
  claim earned(@kinds, result, @kinds.size) <= earned(@kinds, @without_group(), @kinds.size)

  var solved = copy @solver
  solved.set_aside(@kinds, first, counts)
  check(@kinds, left_free(@free, first, counts), solved)
  prove fits(@kinds, @free, solved.taken)
  solved.taken
}

// The margin that's lost by each placement of a group, which has a count for every night. Each
// starts from the mix of the one before if they're alike, which is much quicker than `with_group`.
pub fn Fill.losses(self, placements: [List<Size>]) -> List<i128> {
  var solved = copy @solver, losses = List<i128>()
  for at, counts in placements {
    var extra: List<Int> = List.filled_by(
      counts.size,
      night => counts[night] - if at > 0 { placements[at - 1][night] } else { 0 },
    )
    if extra.sum(count => count.abs()) > counts.sum() {
      solved = copy @solver
      extra = counts.map(count => Int(count))
    }

    solved.set_aside(@kinds, 0, extra)
    check(@kinds, left_free(@free, 0, counts), solved)
    losses.push(
      changes(@solver.taken, solved.taken).sum(each => i128(each.lost) * @kinds[each.kind].margin)
    )
  }

  losses
}

pub fn left_free(free: [Int], first: Size, counts: [Size]) -> List<Int> {
  claim result.size == free.size
  claim every night, left in result {
    free[night] - left
      == if first <= night < first + counts.size { counts[night - first] } else { 0 }
  }

  List.filled_by(free.size, night => if first <= night < first + counts.size {
    free[night] - counts[night - first]
  } else {
    free[night]
  })
}

// `lost` stays of one kind no longer get a room. It's negative for stays that now do, in the gaps
// that the others leave.
pub data Change { kind: Size, lost: Int }

pub fn changes(before: [Int], after: [Int]) -> List<Change> {
  require before.size == after.size

  // Each displaced stay is counted, and only once.
  claim every k in 0..before.size {
    result.sum(change => if change.kind == k { change.lost } else { 0 }) == before[k] - after[k]
  }

  claim every change in result { change.kind < before.size and change.lost != 0 }

  var found = List<Change>()
  for kind, count in before {
    invariant every k in 0..before.size {
      found.sum(change => if change.kind == k { change.lost } else { 0 })
        == if k < kind { before[k] - after[k] } else { 0 }
    }

    if count != after[kind] { found.push(Change { kind, lost: count - after[kind] }) }
  }

  found
}
