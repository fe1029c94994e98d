// What it means to fill a calendar in the best way, and a quick check that a mix of stays does.
//
// Nights are numbered from 0, and `free` has the rooms that can be sold on each. A mix, `taken`,
// says how many stays of each kind get a room. It has no way to say that a stay gets only some of
// its nights.

// `wanted` stays that each need the nights `first..end`, and each earn `margin`.
pub data Kind { first: Size, end: Size, wanted: Size, margin: Size } where first < end

// The rooms that the first `count` kinds use on a night.
pub spec fn used(kinds: [Kind], taken: [Int], count: Int, night: Int) -> Int {
  kind = kinds.get(count - 1) else return 0
  used(kinds, taken, count - 1, night)
    + if kind.first <= night < kind.end { taken.get(count - 1) else 0 } else { 0 }
}

// What the first `count` kinds earn.
pub spec fn earned(kinds: [Kind], taken: [Int], count: Int) -> Int {
  kind = kinds.get(count - 1) else return 0
  earned(kinds, taken, count - 1) + (taken.get(count - 1) else 0) * kind.margin
}

pub spec fn fits(kinds: [Kind], free: [Int], taken: [Int]) -> Bool {
  taken.size == kinds.size
    and every k in 0..kinds.size {
      0 <= taken[k] <= kinds[k].wanted and kinds[k].end <= free.size
    }
    and every night in 0..free.size { used(kinds, taken, kinds.size, night) <= free[night] }
}

pub spec fn is_best(kinds: [Kind], free: [Int], taken: [Int]) -> Bool {
  fits(kinds, free, taken) and every other: List<Int> {
    if fits(kinds, free, other) {
      earned(kinds, other, kinds.size) <= earned(kinds, taken, kinds.size)
    }
  }
}

// Checks a mix against a price for each night, which hoteliers call its bid price. No mix earns
// more if only full nights have a price, every stay that's worth more than its nights is taken, and
// none that's worth less.
pub fn is_shown_best(kinds: [Kind], free: [Int], taken: [Int], prices: [Int]) -> Bool {
  claim if result { is_best(kinds, free, taken) }

  if taken.size != kinds.size or prices.size != free.size { return false }
  for k, kind in kinds {
    if kind.end > free.size or not (0 <= taken[k] <= kind.wanted) { return false }
    cost = prices[kind.first..kind.end].sum()
    if kind.margin > cost and taken[k] < kind.wanted { return false }
    if kind.margin < cost and taken[k] > 0 { return false }
  }

  sold = rooms_sold(kinds, taken, free.size)
  for night, price in prices {
    if sold[night] > free[night] or price < 0 { return false }
    if price > 0 and sold[night] < free[night] { return false }
  }

  prove every other: List<Int> {
    if fits(kinds, free, other) {
      earned(kinds, other, kinds.size) <= earned(kinds, taken, kinds.size)
    }
  } by {
    no_mix_earns_more(kinds, free, taken, prices, other)
  }

  true
}

fn rooms_sold(kinds: [Kind], taken: [Int], night_count: Size) -> List<Int> {
  claim result.size == night_count
  claim every night in 0..night_count { result[night] == used(kinds, taken, kinds.size, night) }

  var sold = List.filled(night_count, 0)
  for k, kind in kinds {
    for next in kind.first..kind.end { sold[next] += taken[k] }
  }

  sold
}

// The rest of this file proves that the check is enough. A mix earns what its nights cost at those
// prices, plus a surplus. No other mix has a greater cost, and none has a greater surplus.

spec fn cost_before(prices: [Int], end: Int) -> Int {
  price = prices.get(end - 1) else return 0
  cost_before(prices, end - 1) + price
}

// What the first `count` kinds would pay for the nights before `end`.
spec fn paid(kinds: [Kind], taken: [Int], prices: [Int], count: Int, end: Int) -> Int {
  price = prices.get(end - 1) else return 0
  paid(kinds, taken, prices, count, end - 1) + price * used(kinds, taken, count, end - 1)
}

proof fn cost_of_stay(prices: [Int], first: Int, end: Int) {
  require 0 <= first <= end <= prices.size
  claim prices[first..end].sum() == cost_before(prices, end) - cost_before(prices, first)

  if first < end { cost_of_stay(prices, first, end - 1) }
}

proof fn a_kind_pays_for_its_nights(kinds: [Kind], taken: [Int], prices: [Int], k: Int, end: Int) {
  require 0 <= k < kinds.size, taken.size == kinds.size, 0 <= end <= prices.size
  claim paid(kinds, taken, prices, k + 1, end)
    == paid(kinds, taken, prices, k, end) + taken[k] * (
      cost_before(prices, min(kinds[k].end, end)) - cost_before(prices, min(kinds[k].first, end))
    )

  if end > 0 { a_kind_pays_for_its_nights(kinds, taken, prices, k, end - 1) }
}

// Every stay that's worth more than its nights is taken, and none that's worth less.
spec fn follows_prices(kinds: [Kind], taken: [Int], prices: [Int]) -> Bool {
  taken.size == kinds.size and every k, kind in kinds {
    kind.end <= prices.size
      and (kind.margin <= prices[kind.first..kind.end].sum() or taken[k] == kind.wanted)
      and (kind.margin >= prices[kind.first..kind.end].sum() or taken[k] == 0)
  }
}

spec fn prices_only_full_nights(kinds: [Kind], free: [Int], taken: [Int], prices: [Int]) -> Bool {
  prices.size == free.size and every night, price in prices {
    price == 0 or (price > 0 and used(kinds, taken, kinds.size, night) == free[night])
  }
}

proof fn no_mix_pays_more(
  kinds: [Kind],
  free: [Int],
  taken: [Int],
  prices: [Int],
  other: [Int],
  end: Int,
) {
  require fits(kinds, free, other),
    prices_only_full_nights(kinds, free, taken, prices),
    end <= free.size
  claim paid(kinds, other, prices, kinds.size, end) <= paid(kinds, taken, prices, kinds.size, end)

  if end > 0 { no_mix_pays_more(kinds, free, taken, prices, other, end - 1) }
}

proof fn no_mix_has_more_surplus(
  kinds: [Kind],
  free: [Int],
  taken: [Int],
  prices: [Int],
  other: [Int],
  count: Int,
) {
  require fits(kinds, free, other), follows_prices(kinds, taken, prices), 0 <= count <= kinds.size
  claim earned(kinds, other, count) - paid(kinds, other, prices, count, prices.size)
    <= earned(kinds, taken, count) - paid(kinds, taken, prices, count, prices.size)

  if count > 0 {
    no_mix_has_more_surplus(kinds, free, taken, prices, other, count - 1)
    a_kind_pays_for_its_nights(kinds, taken, prices, count - 1, prices.size)
    a_kind_pays_for_its_nights(kinds, other, prices, count - 1, prices.size)
    cost_of_stay(prices, kinds[count - 1].first, kinds[count - 1].end)
  }
}

proof fn no_mix_earns_more(kinds: [Kind], free: [Int], taken: [Int], prices: [Int], other: [Int]) {
  require fits(kinds, free, other), follows_prices(kinds, taken, prices)
  require prices_only_full_nights(kinds, free, taken, prices)
  claim earned(kinds, other, kinds.size) <= earned(kinds, taken, kinds.size)

  // These are the two halves of what a mix earns.
  no_mix_pays_more(kinds, free, taken, prices, other, prices.size)
  no_mix_has_more_surplus(kinds, free, taken, prices, other, kinds.size)
}
