// The register's index of defects by position. Nothing relies on its order within one meter.
part of register

// It has the index of each defect once, in order along the line.
spec fn is_in_position_order(indexes: [Size], defects: [Defect]) -> Bool {
  is_permutation(indexes.map(index => Int(index)), range_list(0, defects.size))
    and (every index in indexes { index < defects.size })
    and (every index in 0..defects.size { indexes.has(index) })
    and has_no_repeats(indexes)
    and indexes.sorted((a, b) => defects[a].at < defects[b].at)
}

spec fn has_no_repeats(indexes: [Size]) -> Bool {
  every later in 0..indexes.size {
    every earlier in 0..later { indexes[earlier] != indexes[later] }
  }
}

// Returns the indexes of the defects in an area, in order along the line. A run finds its defects
// this way, and never visits them all, since a register may hold many years of them.
fn indexes_in(area: Area, defects: [Defect], by_position: [Size]) -> List<Size> {
  proved require is_in_position_order(by_position, defects)
  claim never panics
  claim result == by_position.filter(index => area.has(defects[index].at))
  claim has_no_repeats(result)
  claim every index, defect in defects { result.has(index) == area.has(defect.at) }

  var indexes = List<Size>(), next = 0
  for done, part in area.parts {
    invariant indexes == by_position[..next].filter(index => area.has(defects[index].at))
    invariant every place in next..by_position.size {
      every earlier in area.parts[..done] { earlier.to < defects[by_position[place]].at }
    }

    next += by_position[next..].partition_point(index => defects[index].at < part.from)
    while next < by_position.size and defects[by_position[next]].at <= part.to {
      invariant indexes == by_position[..next].filter(index => area.has(defects[index].at))
      invariant every place in next..by_position.size {
        part.from <= defects[by_position[place]].at
      }

      indexes.push(by_position[next])
      next += 1
    }
  }

  indexes
}

fn index_new_defects(edit by_position: List<Size>, defects: [Defect]) {
  proved require by_position.size <= defects.size
  proved require is_in_position_order(by_position, defects[..by_position.size])
  claim never panics
  claim is_in_position_order(by_position, defects)

  if by_position.size == defects.size { return }

  var new = List<Size>()
  for index in by_position.size..defects.size {
    invariant is_permutation((by_position + new).map(each => Int(each)), range_list(0, index))

    new.push(index)
  }

  spec all = by_position + new

  new.sort_by_int(index => defects[index].at)
  by_position = merge(by_position, new, defects)
  prove is_permutation(by_position, all)
  proof permutation_map(by_position, all, each => Int(each))
}

spec fn are_along_the_line(indexes: [Size], defects: [Defect]) -> Bool {
  (every index in indexes { index < defects.size })
    and indexes.sorted((a, b) => defects[a].at < defects[b].at)
}

// It only searches the longer list and copies it in blocks, which is far quicker than a sort.
fn merge(many: [Size], few: [Size], defects: [Defect]) -> List<Size> {
  proved require are_along_the_line(many, defects), are_along_the_line(few, defects)
  claim never panics
  claim is_permutation(result, many + few) and are_along_the_line(result, defects)

  var merged = List<Size>(), next = 0
  for done, index in few {
    invariant next <= many.size and is_permutation(merged, many[..next] + few[..done])
    invariant are_along_the_line(merged, defects)
    invariant every placed in merged {
      (every place in next..many.size { defects[placed].at <= defects[many[place]].at })
        and every place in done..few.size { defects[placed].at <= defects[few[place]].at }
    }

    end = next + many[next..].partition_point(other => defects[other].at <= defects[index].at)
    merged.extend(many[next..end])
    merged.push(index)
    next = end
  }

  merged.extend(many[next..])
  merged
}
