// Finds the defects that lie close enough together to weaken the track more than each one does.
import ./policy { ClusterRule }
import ./stretch { Meter }

// Returns whether each position is in a cluster. They have to be in order.
pub fn mark(positions: [Meter], rule: ClusterRule) -> List<Bool> {
  require positions.is_sorted()
  claim result.size == positions.size

  var is_clustered = List.filled(positions.size, false), unmarked = 0
  for last in rule.count - 1..positions.size {
    first = last + 1 - rule.count
    if positions[last] - positions[first] <= rule.within {
      is_clustered[max(first, unmarked)..last + 1].fill(true)
      unmarked = last + 1
    }
  }

  is_clustered
}
