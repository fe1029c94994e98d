import random

test "two short stays beat a dearer long one" {
  filled = Fill.new(
    [
      Kind { first: 0, end: 2, wanted: 1, margin: 150 },
      Kind { first: 0, end: 1, wanted: 1, margin: 100 },
      Kind { first: 1, end: 2, wanted: 1, margin: 100 },
    ],
    [1, 1],
  )
  expect filled.without_group() == [0, 1, 1]
  expect changes(filled.without_group(), filled.with_group(1, [1])) == [Change { kind: 2, lost: 1 }]
}

test "stays of equal worth aren't reshuffled on nights that the group doesn't affect" {
  kinds = List.filled_by(20, k => Kind { first: k / 4, end: k / 4 + 1, wanted: 3, margin: 100 })
  filled = Fill.new(kinds, List.filled(5, 7))
  expect changes(filled.without_group(), filled.with_group(2, [1])).size == 1
}

test "a stay that's pushed out on one night leaves its room for the group's other nights" {
  filled = Fill.new([Kind { first: 0, end: 4, wanted: 9, margin: 100 }], [9, 9, 9, 9])
  expect filled.with_group(0, [2, 0, 5, 3]) == [4]
}

// A fill panics if its mix isn't the best.
test "long, crowded calendars with many ties pass the check" (seed: u32) {
  var rng = random.new(seed), kinds = List<Kind>()
  for _ in 0..150 {
    first = rng.below(30)
    nights = 1 + rng.below(7)
    kinds.push(Kind {
      first,
      end: first + nights,
      wanted: rng.below(6),
      margin: nights * rng.below(5),
    })
  }

  free = List.filled_by(36, _ => rng.below(40))
  filled = Fill.new(kinds, free)
  night = rng.below(35)
  _ = filled.with_group(night, List.filled(2, min(free[night], free[night + 1])))
}

// The calendar is long beside most of its stays, so the solver leaves parts of it unsearched.
test "a group of any length passes the check, anywhere in a long calendar" (seed: u32) {
  var rng = random.new(seed), kinds = List<Kind>()
  rates = 2 + rng.below(50)
  for _ in 0..300 {
    first = rng.below(60)
    nights = 1 + rng.below(if rng.below(100) == 0 { 20 } else { 3 })
    wanted = rng.below(9)
    kinds.push(Kind { first, end: first + nights, wanted, margin: nights * rng.below(rates) })
  }

  filled = Fill.new(kinds, List.filled_by(80, _ => 10 + rng.below(30)))
  night = rng.below(50)
  _ = filled.with_group(night, List.filled(1 + rng.below(30), 1 + rng.below(10)))
  _ = filled.with_group(night, List.filled_by(1 + rng.below(30), _ => rng.below(11)))
}

test "a group that slides along the calendar loses what it would on each date alone" (
  seed: u32,
  is_list: Bool,
) {
  var rng = random.new(seed), kinds = List<Kind>()
  rates = 2 + rng.below(50)
  for _ in 0..200 {
    first = rng.below(40)
    nights = 1 + rng.below(if rng.below(100) == 0 { 20 } else { 4 })
    kinds.push(Kind {
      first,
      end: first + nights,
      wanted: rng.below(9),
      margin: nights * rng.below(rates),
    })
  }

  filled = Fill.new(kinds, List.filled_by(60, _ => 10 + rng.below(30)))
  counts: List<Size> =
    List.filled_by(1 + rng.below(20), _ => if is_list { rng.below(11) } else { 10 })
  first = rng.below(30)
  placements: List<List<Size>> = [0, 1, 2, 3, 7, 8].map(shift => {
    List.filled_by(60, night => counts.get(night - first - shift) else 0)
  })

  for at, loss in filled.losses(placements) {
    alone = changes(filled.without_group(), filled.with_group(0, placements[at]))
    expect loss == alone.sum(each => each.lost * kinds[each.kind].margin)
  }
}
