// One room for two nights, which two short stays use better than one long one.
const rivals = [
  Kind { first: 0, end: 2, wanted: 1, margin: 150 },
  Kind { first: 0, end: 1, wanted: 1, margin: 100 },
  Kind { first: 1, end: 2, wanted: 1, margin: 100 },
]

test "the best mix passes the check" { expect is_shown_best(rivals, [1, 1], [0, 1, 1], [75, 75]) }

test "no prices excuse a mix that earns less or oversells" (prices: [u8; 2]) {
  for taken in [[1, 0, 0], [0, 1, 0], [0, 0, 0], [1, 1, 1]] {
    expect not is_shown_best(rivals, [1, 1], taken, prices.map(price => Int(price)))
  }
}
