import ./fixtures { demand_of, span_of }

type WithinWeek = Int where 1 <= it <= 7
type Length = Int where 1 <= it <= 30

// A row that arrives this many days after the one before.
data NextRow { days_later: WithinWeek, nights: Length, is_empty: Bool }

test "only the seasons that were forecast are covered, however long their stays are" (
  seasons: [[NextRow; 3]; 2],
  pause: WithinWeek,
  is_reversed: Bool,
) {
  // Each season runs from its first arrival to its last, and over a week passes before the next.
  var demand = List<Demand>(), known = List<(Int, Int)>(), day = 0
  for season in seasons {
    first = day + season[0].days_later
    for row in season {
      day += row.days_later
      demand.push(demand_of(day, row.nights, if row.is_empty { 0 } else { 5 }, 100))
    }

    known.push((first, day))
    day += 6 + pause
  }

  forecast = Forecast { demand: if is_reversed { demand.reversed() } else { demand } }
  for arrival in 0..day {
    for nights in [1, 2, 9, 20] {
      expect forecast.covers(span_of(arrival, nights))
        == known.any(((first, last)) => first <= arrival and arrival + nights - 1 <= last)
    }
  }
}
