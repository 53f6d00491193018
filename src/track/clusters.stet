// Finds the defects that lie close enough together to weaken the track more than each one does.
part proofs/clusters

import ./policy { ClusterRule }
import ./stretch { Meter }

spec fn count_between(positions: [Meter], from: Int, to: Int) -> Int {
  positions.count(at => from <= at <= to)
}

// Some stretch that's short enough has this meter, and enough of the positions.
pub spec fn is_in_cluster(at: Int, positions: [Meter], rule: ClusterRule) -> Bool {
  any start in positions {
    start <= at <= start + rule.within
      and count_between(positions, start, start + rule.within) >= rule.count
  }
}

// Returns whether each position is in a cluster. They have to be in order.
pub fn mark(positions: [Meter], rule: ClusterRule) -> List<Bool> {
  require positions.is_sorted()
  claim result.size == positions.size
  claim every index, at in positions { result[index] == is_in_cluster(at, positions, rule) }

  var is_clustered = List.filled(positions.size, false), unmarked = 0
  for last in rule.count - 1..positions.size {
    invariant unmarked <= last
    invariant every index in max(0, unmarked - rule.count)..unmarked { is_clustered[index] }
    invariant every index, is_marked in is_clustered {
      is_marked == is_in_close_row(index, last, positions, rule)
    }

    first = last + 1 - rule.count
    if positions[last] - positions[first] <= rule.within {
      is_clustered[max(first, unmarked)..last + 1].fill(true)
      unmarked = last + 1
    }
  }

  prove every index, at in positions {
    if is_clustered[index] { is_in_cluster(at, positions, rule) }
  } by {
    row_is_cluster(index, positions, rule)
  }

  prove every index, at in positions {
    every start in positions {
      if start <= at <= start + rule.within
          and count_between(positions, start, start + rule.within) >= rule.count {
        is_clustered[index]
      }
    }
  } by {
    cluster_has_row(index, start, positions, rule)
  }

  is_clustered
}
