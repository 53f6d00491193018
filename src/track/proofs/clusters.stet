// `mark` looks for positions in a row, and its claim counts those in a stretch. The two agree.
part of clusters

// The index is among `count` positions in a row that are close enough, and come before `end`.
spec fn is_in_close_row(index: Int, end: Int, positions: [Meter], rule: ClusterRule) -> Bool {
  any last in rule.count - 1..min(end, positions.size) {
    last + 1 - rule.count <= index <= last
      and positions[last] - positions[last + 1 - rule.count] <= rule.within
  }
}

proof fn count_of_row(positions: [Meter], first: Int, end: Int, from: Int, to: Int) {
  require 0 <= first <= end <= positions.size
  require every index in first..end { from <= positions[index] <= to }
  claim count_between(positions, from, to) >= end - first
  claim if every index, at in positions { first <= index < end or not from <= at <= to } {
    count_between(positions, from, to) == end - first
  }
}

proof fn row_is_cluster(index: Int, positions: [Meter], rule: ClusterRule) {
  require positions.is_sorted(), 0 <= index < positions.size
  claim if is_in_close_row(index, positions.size, positions, rule) {
    is_in_cluster(positions[index], positions, rule)
  }

  prove every first in 0..positions.size + 1 - rule.count {
    if positions[first + rule.count - 1] - positions[first] <= rule.within {
      count_between(positions, positions[first], positions[first] + rule.within) >= rule.count
    }
  } by {
    count_of_row(
      positions,
      first,
      first + rule.count,
      positions[first],
      positions[first] + rule.within,
    )
  }
}

proof fn cluster_has_row(index: Int, start: Int, positions: [Meter], rule: ClusterRule) {
  require positions.is_sorted(), 0 <= index < positions.size
  require start <= positions[index] <= start + rule.within
  require count_between(positions, start, start + rule.within) >= rule.count
  claim is_in_close_row(index, positions.size, positions, rule)

  first = positions.find_where(at => at >= start) else positions.size
  end = positions.find_where(at => at > start + rule.within) else positions.size
  count_of_row(positions, first, end, start, start + rule.within)
}

pub proof fn order_is_ignored(at: Int, positions: [Meter], others: [Meter], rule: ClusterRule) {
  require is_permutation(positions, others)
  claim is_in_cluster(at, positions, rule) == is_in_cluster(at, others, rule)
}

// Only the positions that are near a meter decide whether it's in a cluster.
pub spec fn neighbors(at: Int, positions: [Meter], rule: ClusterRule) -> [Meter] {
  positions.filter(other => at - rule.within <= other <= at + rule.within)
}

pub proof fn only_neighbors_count(at: Int, positions: [Meter], rule: ClusterRule) {
  claim is_in_cluster(at, positions, rule)
    == is_in_cluster(at, neighbors(at, positions, rule), rule)
}
