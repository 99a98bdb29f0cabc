// Returns the cost of the cheapest way to turn one run of sounds or letters into the other. Adding
// or dropping an item costs `gap_cost`.
pub fn distance<T>(from: [T], to: [T], gap_cost: Int, replacement_cost: fn(T, T) -> Int) -> Int {
  var costs = List.filled_by(to.size + 1, added => added * gap_cost)
  for source in from {
    var diagonal = costs[0]
    costs[0] += gap_cost
    for at, goal in to {
      replaced = diagonal + replacement_cost(source, goal)
      diagonal = costs[at + 1]
      costs[at + 1] = min(replaced, min(costs[at], diagonal) + gap_cost)
    }
  }

  costs[to.size]
}
