// Finds the best mix of stays, as a minimum-cost flow. Nothing here is proved, so each answer comes
// with the prices that let `mix.is_shown_best` check it.
//
// Morning m comes just before night m. A room gets from one morning to a later one by holding a
// stay or by standing empty. To free a room for some nights, the solver finds the cheapest chain of
// moves that leads from the morning after them back to the morning before.
import ./mix { Kind }

// Taking a stay or emptying a room leads to a later morning, and the other two lead back.
type Move = take_stay(Size) | drop_stay(Size) | leave_empty(Size) | use_empty(Size)

// The cheapest known way to a morning. Among equals it has the fewest moves, so that stays of the
// same worth aren't swapped for nothing.
data Route { cost: Int, length: Size, from: Size, last_move: Move? }

// The best move that takes or drops a stay and leads to the morning `next`, and the margin it
// loses.
data Exit { move: Move, next: Size, loss: Int }

pub type Solver {
  pub readonly taken: List<Int>,
  // The unsold rooms on each night.
  empty: List<Int> = [],
  // A night's price is the rise from the morning before it to the morning after.
  potentials: List<Int> = [0],
  // For each morning. A search reads only these, however many rates there are for the same nights.
  exits: List<List<Exit>>,
  // The kinds that arrive on each morning, by the morning that they leave.
  arriving: Frozen<List<Map<Size, List<Size>>>>,
  // For each morning, the latest one that a single move can reach from before it.
  reach: Frozen<List<Size>>,
}

// Works through the nights in order. It accepts all who arrive, and then makes that night fit.
pub fn Solver.new(kinds: [Kind], free: [Int]) -> Solver {
  var arriving = List.filled(free.size, Map<Size, List<Size>>()), wanted = List.filled(free.size, 0)
  for k, kind in kinds {
    arriving[kind.first].get_or_insert(kind.end, []).push(k)
    for night in kind.first..kind.end { wanted[night] += kind.wanted }
  }

  var solver = Solver {
    taken: List.filled(kinds.size, 0),
    exits: List.filled(free.size + 1, List<Exit>()),
    arriving: Frozen.of(arriving),
    reach: Frozen.of(reach_of(kinds, free.size)),
  }

  for night, rooms in free {
    solver.accept_arrivals(kinds, night)
    if wanted[night] > rooms {
      solver.remove_rooms(kinds, night, night + 1, wanted[night] - rooms)
    } else {
      solver.empty[night] += rooms - wanted[night]
    }
  }

  solver
}

fn reach_of(kinds: [Kind], night_count: Size) -> List<Size> {
  var reach: List<Size> = List.filled_by(night_count + 1, morning => morning)
  for kind in kinds { reach[kind.first + 1] = max(reach[kind.first + 1], kind.end) }
  for morning in 1..reach.size { reach[morning] = max(reach[morning], reach[morning - 1]) }
  reach
}

pub fn Solver.prices(self) -> List<Int> {
  List.filled_by(@empty.size, night => @potentials[night + 1] - @potentials[night])
}

// Takes these counts of rooms out of sale on the nights from `first` on. A negative one puts rooms
// back.
pub fn Solver.set_aside(edit self, kinds: [Kind], first: Size, counts: [Int]) {
  var night = first
  for run in counts.chunks_by(count => count) {
    if run[0] > 0 { @remove_rooms(kinds, night, night + run.size, run[0]) }
    if run[0] < 0 { @add_rooms(kinds, night, night + run.size, -run[0]) }
    night += run.size
  }
}

// Takes rooms out of sale on the nights `first..end`, and gives up as little as it can.
fn Solver.remove_rooms(edit self, kinds: [Kind], first: Size, end: Size, rooms: Int) {
  @send_rooms(kinds, end, first, rooms)
}

// Puts rooms back on sale for the nights `first..end`, and earns as much as it can with them.
fn Solver.add_rooms(edit self, kinds: [Kind], first: Size, end: Size, rooms: Int) {
  @send_rooms(kinds, first, end, rooms)
}

fn Solver.send_rooms(edit self, kinds: [Kind], start: Size, goal: Size, rooms: Int) {
  var left = rooms
  while left > 0 {
    chain = @cheapest_chain(start, goal)
    var count = left
    for move in chain { count = min(count, @limit(kinds, move)) }
    for move in chain { @apply(kinds, move, count) }
    left -= count
  }
}

// Brings in the nights before that morning, at a price of 0.
fn Solver.extend_to(edit self, morning: Size) {
  while @empty.size < morning {
    @potentials.push(@potentials[@empty.size])
    @empty.push(0)
  }
}

fn Solver.accept_arrivals(edit self, kinds: [Kind], morning: Size) {
  @extend_to(morning + 1)
  for end in @arriving.value[morning].keys() {
    @extend_to(end)
    for k in @arriving.value[morning][end] { @taken[k] = kinds[k].wanted }
    @update_exits(kinds, morning, end)
  }
}

// Of the kinds for the nights `first..end`, the next to take is the dearest that's left, and the
// next to drop is the cheapest that's taken.
fn Solver.update_exits(edit self, kinds: [Kind], first: Size, end: Size) {
  alike = @arriving.value[first][end]
  @exits[first].retain(exit => exit.next != end)
  if alike.filter(k => @taken[k] < kinds[k].wanted).min_by(k => -kinds[k].margin) is some(k) {
    @exits[first].push(Exit { move: :take_stay(k), next: end, loss: -kinds[k].margin })
  }

  @exits[end].retain(exit => exit.next != first)
  if alike.filter(k => @taken[k] > 0).min_by(k => kinds[k].margin) is some(k) {
    @exits[end].push(Exit { move: :drop_stay(k), next: first, loss: kinds[k].margin })
  }
}

// How many times a move can be made.
fn Solver.limit(self, kinds: [Kind], move: Move) -> Int {
  match move {
    :take_stay(k) => kinds[k].wanted - @taken[k]
    :drop_stay(k) => @taken[k]
    :leave_empty(_) => Int.max_value()
    :use_empty(night) => @empty[night]
  }
}

fn Solver.apply(edit self, kinds: [Kind], move: Move, count: Int) {
  match move {
    :take_stay(k) => @taken[k] += count
    :drop_stay(k) => @taken[k] -= count
    :leave_empty(night) => @empty[night] += count
    :use_empty(night) => @empty[night] -= count
  }

  if move is :take_stay(k) | :drop_stay(k) { @update_exits(kinds, kinds[k].first, kinds[k].end) }
}

// Passes on each move that's worth trying from a morning, where it leads, and the margin that it
// loses.
fn Solver.each_move(self, morning: Size, visit: fn(Move, Size, Int)) {
  if morning < @empty.size { visit(:leave_empty(morning), morning + 1, 0) }
  if morning > 0 and @empty[morning - 1] > 0 { visit(:use_empty(morning - 1), morning - 1, 0) }
  for exit in @exits[morning] { visit(exit.move, exit.next, exit.loss) }
}

// The mornings that are still worth searching, which keeps a search's work from growing with the
// calendar. Once it has reached a run of mornings at no cost, and no move can jump that run, any
// chain from beyond has to pass through it, and so can't be cheaper.
type Window {
  first: Size,
  last: Size,
  // For a morning at either end of such a run, the one at its other end.
  other_end: List<Size?>,
}

fn Window.new(mornings: Size) -> Window {
  Window { first: 0, last: mornings - 1, other_end: List.filled(mornings, none) }
}

fn Window.has(self, morning: Size) -> Bool { @first <= morning <= @last }

fn Window.add_costless(edit self, morning: Size, goal: Size, reach: [Size]) {
  from = if morning > @first { @other_end[morning - 1] else morning } else { morning }
  to = if morning < @last { @other_end[morning + 1] else morning } else { morning }
  @other_end[from] = to
  @other_end[to] = from
  if reach[from] > to { return }
  if to < goal { @first = from } else { @last = to }
}

// Dijkstra's search. Each move is charged for its nights at their prices, which leaves no cost
// negative, and the prices are then updated so that this still holds after the chain is applied.
fn Solver.cheapest_chain(edit self, start: Size, goal: Size) -> List<Move> {
  var routes: List<Route?> = List.filled(@potentials.size, none)
  var frontier = Heap<(Int, Size, Size)>(), settled = List<(Size, Int)>()
  var window = Window.new(@potentials.size), goal_cost = Int.max_value()
  routes[start] = Route { cost: 0, length: 0, from: start, last_move: none }
  frontier.push((0, 0, start), (a, b) => a < b)

  loop {
    (cost, length, morning) = frontier.pop((a, b) => a < b) else panic("those rooms aren't free")
    if not window.has(morning) { continue }
    if routes[morning] is some(best) and (best.cost, best.length) < (cost, length) { continue }
    if morning == goal {
      @update_prices(settled, window, cost)
      return moves_to(routes, goal)
    }

    settled.push((morning, cost))
    if cost == 0 { window.add_costless(morning, goal, @reach.value) }
    @each_move(morning, (move, next, loss) => {
      total = cost + loss + @potentials[next] - @potentials[morning]

      // The search will have ended before it gets to a morning that's dearer than the goal.
      if total > goal_cost { return }
      if next == goal { goal_cost = total }
      if routes[next] is some(best) and (best.cost, best.length) <= (total, length + 1) { return }
      routes[next] = Route { cost: total, length: length + 1, from: morning, last_move: move }
      frontier.push((total, length + 1, next), (a, b) => a < b)
    })
  }
}

// The mornings beyond the window rise with the run that cut them off, so their prices don't change.
fn Solver.update_prices(edit self, settled: [(Size, Int)], window: Window, goal_cost: Int) {
  for (morning, cost) in settled {
    if window.has(morning) { @potentials[morning] += goal_cost - cost }
  }

  for morning in 0..window.first { @potentials[morning] += goal_cost }
  for morning in window.last + 1..@potentials.size { @potentials[morning] += goal_cost }
}

fn moves_to(routes: [Route?], goal: Size) -> List<Move> {
  var moves = List<Move>(), morning = goal
  while routes[morning] is some(route) and route.last_move is some(move) {
    moves.push(move)
    morning = route.from
  }

  moves
}
