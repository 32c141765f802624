// Judges the cycle that an early read reports.

// Says whether a cycle is the way that a read was really reached, less any laps that it repeated.
// Each step goes from one module to another, through those that forwarded a called function.
pub fn is_same_way(cycle: [Text], steps: [List<Text>]) -> Bool {
  taken = steps.map(step => without_stays(step))
  distinct = Set.of(taken).keys()
  if distinct.size < taken.size { return is_made_of(cycle, distinct) }
  without_stays(cycle) == without_stays(cycle[..1] + taken.flat_map(step => step))
}

fn without_stays(modules: [Text]) -> List<Text> {
  var moves = copy modules
  moves.dedup()
  moves
}

// Each step can be used once.
fn is_made_of(way: [Text], steps: [List<Text>]) -> Bool {
  way.size == 1
    or steps.any(
      step => way.first_items(step.size) == step
        and is_made_of(way[step.size - 1..], steps.filter(other => other != step))
    )
}
