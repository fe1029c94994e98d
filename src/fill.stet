// A calendar that's filled with ordinary stays, and what changes when a group takes some rooms.
import ./mix { Kind, earned, fits, is_best }
import ./solver { Solver }

pub type Fill { pub readonly kinds: List<Kind>, pub readonly free: List<Int>, solver: Solver }
  claim is_best(@kinds, @free, @solver.taken)

pub fn Fill.new(take kinds: List<Kind>, take free: List<Int>) -> Fill {
  solved = Solver.new(kinds, free)
  check(kinds, free, solved)
  Fill { kinds, free, solver: solved }
}

fn check(kinds: [Kind], free: [Int], solved: Solver) {
  claim is_best(kinds, free, solved.taken)

  if not mix.is_shown_best(kinds, free, solved.taken, solved.prices()) {
    panic("the solver missed the best mix")
  }
}

// How many stays of each kind get a room if there's no group.
pub fn Fill.without_group(self) -> [Int] { @solver.taken }

// How many get a room if a group has `rooms`, a number for each night from `first` on.
pub fn Fill.with_group(self, first: Size, rooms: [Size]) -> List<Int> {
  require first + rooms.size <= @free.size

  claim is_best(@kinds, left_free(@free, first, rooms), result)

  // Giving up rooms never shows as a gain, which would price a group below its cost.
  claim earned(@kinds, result, @kinds.size) <= earned(@kinds, @without_group(), @kinds.size)

  var solved = copy @solver
  var night = first
  for run in rooms.chunks_by(count => count) {
    solved.remove_rooms(@kinds, night, night + run.size, run[0])
    night += run.size
  }

  check(@kinds, left_free(@free, first, rooms), solved)
  prove fits(@kinds, @free, solved.taken)
  solved.taken
}

// The margin that each group would lose by itself. A group has a number for every night. Each
// starts from the mix of the one before if they're alike, which is much quicker than `with_group`.
pub fn Fill.losses(self, groups: [List<Size>]) -> List<i128> {
  var solved = copy @solver, losses = List<i128>()
  for at, rooms in groups {
    var extra: List<Int> = List.filled_by(
      rooms.size,
      night => rooms[night] - if at > 0 { groups[at - 1][night] } else { 0 },
    )
    if extra.sum(count => count.abs()) > rooms.sum() {
      solved = copy @solver
      extra = rooms.map(count => Int(count))
    }

    var night = 0
    for run in extra.chunks_by(count => count) {
      if run[0] > 0 { solved.remove_rooms(@kinds, night, night + run.size, run[0]) }
      if run[0] < 0 { solved.add_rooms(@kinds, night, night + run.size, -run[0]) }
      night += run.size
    }

    check(@kinds, left_free(@free, 0, rooms), solved)
    losses.push(
      changes(@solver.taken, solved.taken).sum(each => i128(each.lost) * @kinds[each.kind].margin)
    )
  }

  losses
}

pub fn left_free(free: [Int], first: Size, rooms: [Size]) -> List<Int> {
  claim result.size == free.size
  claim every night, left in result {
    free[night] - left == if first <= night < first + rooms.size { rooms[night - first] } else { 0 }
  }

  List.filled_by(free.size, night => if first <= night < first + rooms.size {
    free[night] - rooms[night - first]
  } else {
    free[night]
  })
}

// `lost` stays of one kind no longer get a room. It's negative for stays that now do, in the gaps
// that the others leave.
pub data Change { kind: Size, lost: Int }

pub fn changes(before: [Int], after: [Int]) -> List<Change> {
  require before.size == after.size

  // Each displaced stay is counted, and only once.
  claim every k in 0..before.size {
    result.sum(change => if change.kind == k { change.lost } else { 0 }) == before[k] - after[k]
  }

  claim every change in result { change.kind < before.size and change.lost != 0 }

  var found = List<Change>()
  for kind, count in before {
    invariant every k in 0..before.size {
      found.sum(change => if change.kind == k { change.lost } else { 0 })
        == if k < kind { before[k] - after[k] } else { 0 }
    }

    if count != after[kind] { found.push(Change { kind, lost: count - after[kind] }) }
  }

  found
}
