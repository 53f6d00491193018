// Turns speed limits that may overlap into one speed for each meter of the line, and smooths those.
import ./policy { Speed }
import ./stretch { Length, Stretch }

pub data Limit { stretch: Stretch, speed: Speed }

// The speed is the lowest of the line speed and the limits that have this meter.
pub spec fn is_lowest_at(meter: Int, speed: Int, line_speed: Int, limits: [Limit]) -> Bool {
  speed <= line_speed
    and (every limit in limits {
      if limit.stretch.from <= meter <= limit.stretch.to { speed <= limit.speed }
    })
    and (speed == line_speed or any limit in limits {
      limit.stretch.from <= meter <= limit.stretch.to and limit.speed == speed
    })
}

pub spec fn is_lowest_throughout(section: Limit, line_speed: Int, limits: [Limit]) -> Bool {
  every meter in section.stretch.from..=section.stretch.to {
    is_lowest_at(meter, section.speed, line_speed, limits)
  }
}

// The sections run from `from` to `to` with no gap or overlap, and neighbors differ in speed.
pub spec fn divides(sections: [Limit], from: Int, to: Int) -> Bool {
  if sections.size == 0 { return to == from - 1 }

  sections[0].stretch.from == from
    and sections[sections.size - 1].stretch.to == to
    and every i in 1..sections.size {
      sections[i].stretch.from == sections[i - 1].stretch.to + 1
        and sections[i].speed != sections[i - 1].speed
    }
}

// Each section ends before any later one begins.
pub spec fn are_in_order(sections: [Limit]) -> Bool {
  every later in 0..sections.size {
    every earlier in 0..later { sections[earlier].stretch.to < sections[later].stretch.from }
  }
}

// Every meter is in exactly one section.
pub proof fn covers_in_order(sections: [Limit], from: Int, to: Int) {
  require divides(sections, from, to)
  claim are_in_order(sections)
  claim every section in sections { from <= section.stretch.from and section.stretch.to <= to }
  claim every meter in from..=to {
    any section in sections { section.stretch.has(meter) }
  }

  if sections.last() is some(last) {
    covers_in_order(sections[..sections.size - 1], from, last.stretch.from - 1)
  }
}

// Divides the whole line into sections, each with the lowest speed that applies there.
pub fn profile(line: Stretch, line_speed: Speed, limits: [Limit]) -> List<Limit> {
  claim divides(result, line.from, line.to)
  claim every section in result { is_lowest_throughout(section, line_speed, limits) }

  ahead = limits.sorted_by(limit => limit.stretch.from)
  var sections = List<Limit>(), in_force = List<Limit>(), next = 0
  var from: Int = line.from
  while from <= line.to {
    // The line is finished up to `from`, and each limit that has begun is over or in force.
    invariant divides(sections, line.from, from - 1)

    // Each section so far has its final speed.
    invariant every section in sections { is_lowest_throughout(section, line_speed, limits) }
    invariant every limit in in_force { limits.has(limit) and limit.stretch.from <= from }
    invariant every i in 0..next { ahead[i].stretch.to < from or in_force.has(ahead[i]) }

    while next < ahead.size and ahead[next].stretch.from <= from {
      invariant every limit in in_force { limits.has(limit) and limit.stretch.from <= from }

      in_force.push(ahead[next])
      next += 1
    }

    in_force.retain(limit => limit.stretch.to >= from)

    // The speed holds until another limit begins, or the lowest one ends.
    var to: Int = line.to, speed = line_speed
    if next < ahead.size { to = min(to, ahead[next].stretch.from - 1) }
    if in_force.min_by(limit => limit.speed) is some(lowest) {
      to = min(to, lowest.stretch.to)
      speed = min(speed, lowest.speed)
    }

    section = Limit { stretch: Stretch { from, to }, speed }
    prove every limit in ahead {
      if limit.stretch.overlaps(section.stretch) { speed <= limit.speed }
    }

    extend(edit sections, section)
    from = to + 1
  }

  sections
}

// It's made of whole original sections, has the lowest of their speeds, and only slows short ones.
pub spec fn is_joined_from(joined: Limit, originals: [Limit], shortest: Int) -> Bool {
  (every original in originals {
    if original.stretch.overlaps(joined.stretch) {
      joined.stretch.from <= original.stretch.from
        and original.stretch.to <= joined.stretch.to
        and joined.speed <= original.speed
        and (joined.speed == original.speed or is_short(original, shortest))
    }
  })
    and any original in originals {
      original.stretch.overlaps(joined.stretch) and joined.speed == original.speed
    }
}

// No short section has a slower neighbor.
pub spec fn is_smooth(sections: [Limit], shortest: Int) -> Bool {
  every i in 1..sections.size {
    faster = if sections[i - 1].speed > sections[i].speed { sections[i - 1] } else { sections[i] }
    not is_short(faster, shortest)
  }
}

// The same, but for the last section, whose next neighbor isn't known yet.
spec fn is_smooth_but_last(sections: [Limit], shortest: Int) -> Bool {
  every i in 1..sections.size {
    if sections[i - 1].speed > sections[i].speed {
      not is_short(sections[i - 1], shortest)
    } else {
      i == sections.size - 1 or not is_short(sections[i], shortest)
    }
  }
}

spec fn is_short(section: Limit, shortest: Int) -> Bool {
  section.stretch.to - section.stretch.from + 1 < shortest
}

// Gives the first short section that has a slower neighbor the speed of its slowest one, joins
// them, and repeats. One that has no slower neighbor stays short, since no speed may be raised.
pub fn smooth(sections: [Limit], shortest: Length) -> List<Limit> {
  proved require sections.size > 0
  spec from = sections[0].stretch.from
  spec to = sections[sections.size - 1].stretch.to
  proved require divides(sections, from, to)
  claim never panics
  claim divides(result, from, to)
  claim every joined in result { is_joined_from(joined, sections, shortest) }
  claim is_smooth(result, shortest)

  proof covers_in_order(sections, from, to)
  var smoothed = List<Limit>()
  for done, section in sections {
    invariant divides(
      smoothed,
      from,
      if done == 0 { from - 1 } else { sections[done - 1].stretch.to },
    )
    invariant every joined in smoothed { is_joined_from(joined, sections, shortest) }

    // Of the sections so far, only the last can be short and have a slower neighbor.
    invariant is_smooth_but_last(smoothed, shortest)

    var next = section

    // Joining one to `next` can give a slower neighbor to the one before, which was passed over.
    while smoothed.last() is some(last) and last.stretch.length() < shortest {
      invariant divides(smoothed, from, next.stretch.from - 1)
      invariant every joined in smoothed { is_joined_from(joined, sections, shortest) }
      invariant is_smooth_but_last(smoothed, shortest)
      invariant is_joined_from(next, sections, shortest) and next.stretch.to == section.stretch.to

      if has_slower_before(smoothed, min(last.speed, next.speed)) {
        join_last_two(edit smoothed)
      } else if next.speed < last.speed {
        next.stretch.from = last.stretch.from
        _ = smoothed.pop()
      } else {
        break
      }
    }

    extend(edit smoothed, next)
  }

  // At the end of the line, there's only the neighbor before.
  if smoothed.last() is some(last)
      and last.stretch.length() < shortest
      and has_slower_before(smoothed, last.speed) {
    join_last_two(edit smoothed)
  }

  smoothed
}

// Whether there's a section before the last one, and it's below this speed.
fn has_slower_before(sections: [Limit], speed: Speed) -> Bool {
  sections.get(sections.size - 2) is some(before) and before.speed < speed
}

// The last section takes the speed of the one before it.
fn join_last_two(edit sections: List<Limit>) {
  last = sections.remove(sections.size - 1)
  sections[sections.size - 1].stretch.to = last.stretch.to
}

// Adds the next section, or lengthens the last one if its speed is the same.
fn extend(edit sections: List<Limit>, next: Limit) {
  if edit sections.last() is some(last) and last.speed == next.speed {
    last.stretch.to = next.stretch.to
  } else {
    sections.push(next)
  }
}
