// Turns speed limits that may overlap into one speed for each meter of the line, and smooths those.
part proofs/speeds

import ./policy { Speed }
import ./stretch { Length, Stretch }

pub data Limit { stretch: Stretch, speed: Speed }

// The speed is the lowest of the line speed and the limits that have this meter.
pub spec fn is_lowest_at(meter: Int, speed: Int, line_speed: Int, limits: [Limit]) -> Bool {
  speed <= line_speed
    and (every limit in limits {
      if limit.stretch.from <= meter <= limit.stretch.to { speed <= limit.speed }
    })
    and (speed == line_speed or any limit in limits {
      limit.stretch.from <= meter <= limit.stretch.to and limit.speed == speed
    })
}

pub spec fn is_lowest_throughout(section: Limit, line_speed: Int, limits: [Limit]) -> Bool {
  every meter in section.stretch.from..=section.stretch.to {
    is_lowest_at(meter, section.speed, line_speed, limits)
  }
}

// The sections run from `from` to `to` with no gap or overlap, and neighbors differ in speed.
pub spec fn divides(sections: [Limit], from: Int, to: Int) -> Bool {
  if sections.size == 0 { return to == from - 1 }

  sections[0].stretch.from == from
    and sections[sections.size - 1].stretch.to == to
    and every i in 1..sections.size {
      sections[i].stretch.from == sections[i - 1].stretch.to + 1
        and sections[i].speed != sections[i - 1].speed
    }
}

// Each section ends before any later one begins.
pub spec fn are_in_order(sections: [Limit]) -> Bool {
  every later in 0..sections.size {
    every earlier in 0..later { sections[earlier].stretch.to < sections[later].stretch.from }
  }
}

// Every meter is in exactly one section.
pub proof fn covers_in_order(sections: [Limit], from: Int, to: Int) {
  require divides(sections, from, to)
  claim are_in_order(sections)
  claim every section in sections { from <= section.stretch.from and section.stretch.to <= to }
  claim every meter in from..=to {
    any section in sections { section.stretch.has(meter) }
  }

  if sections.last() is some(last) {
    covers_in_order(sections[..sections.size - 1], from, last.stretch.from - 1)
  }
}

// Divides the whole line into sections, each with the lowest speed that applies there.
pub fn profile(line: Stretch, line_speed: Speed, limits: [Limit]) -> List<Limit> {
  claim divides(result, line.from, line.to)
  claim every section in result { is_lowest_throughout(section, line_speed, limits) }

  ahead = limits.sorted_by(limit => limit.stretch.from)
  var sections = List<Limit>(), in_force = List<Limit>(), next = 0
  var from: Int = line.from
  while from <= line.to {
    // The line is finished up to `from`, and each limit that has begun is over or in force.
    invariant divides(sections, line.from, from - 1)

    // Each section so far has its final speed.
    invariant every section in sections { is_lowest_throughout(section, line_speed, limits) }
    invariant every limit in in_force { limits.has(limit) and limit.stretch.from <= from }
    invariant every i in 0..next { ahead[i].stretch.to < from or in_force.has(ahead[i]) }

    while next < ahead.size and ahead[next].stretch.from <= from {
      invariant every limit in in_force { limits.has(limit) and limit.stretch.from <= from }

      in_force.push(ahead[next])
      next += 1
    }

    in_force.retain(limit => limit.stretch.to >= from)

    // The speed holds until another limit begins, or the lowest one ends.
    var to: Int = line.to, speed = line_speed
    if next < ahead.size { to = min(to, ahead[next].stretch.from - 1) }
    if in_force.min_by(limit => limit.speed) is some(lowest) {
      to = min(to, lowest.stretch.to)
      speed = min(speed, lowest.speed)
    }

    section = Limit { stretch: Stretch { from, to }, speed }
    prove every limit in ahead {
      if limit.stretch.overlaps(section.stretch) { speed <= limit.speed }
    }

    extend(edit sections, section)
    from = to + 1
  }

  sections
}

// It's made of whole original sections, has the lowest of their speeds, and only slows short ones.
pub spec fn is_joined_from(joined: Limit, originals: [Limit], shortest: Int) -> Bool {
  is_made_of(joined, originals, shortest) and has_speed_of_one(joined, originals)
}

spec fn is_made_of(joined: Limit, originals: [Limit], shortest: Int) -> Bool {
  every original in originals {
    if original.stretch.overlaps(joined.stretch) {
      joined.stretch.from <= original.stretch.from
        and original.stretch.to <= joined.stretch.to
        and joined.speed <= original.speed
        and (joined.speed == original.speed or is_short(original, shortest))
    }
  }
}

spec fn has_speed_of_one(joined: Limit, originals: [Limit]) -> Bool {
  any original in originals {
    original.stretch.overlaps(joined.stretch) and joined.speed == original.speed
  }
}

// No short section has a slower neighbor.
pub spec fn is_smooth(sections: [Limit], shortest: Int) -> Bool {
  every i in 1..sections.size {
    faster = if sections[i - 1].speed > sections[i].speed { sections[i - 1] } else { sections[i] }
    not is_short(faster, shortest)
  }
}

spec fn is_short(section: Limit, shortest: Int) -> Bool {
  section.stretch.to - section.stretch.from + 1 < shortest
}

// Gives the fastest short section that has a slower neighbor the speed of its slowest one, joins
// them, and repeats. One that has no slower neighbor stays short, since no speed may be raised.
// Going along the line instead would let a low speed take in one short section after another.
pub fn smooth(sections: [Limit], shortest: Length) -> List<Limit> {
  proved require sections.size > 0
  spec from = sections[0].stretch.from
  spec to = sections[sections.size - 1].stretch.to
  proved require divides(sections, from, to)
  claim never panics
  claim divides(result, from, to)
  claim every joined in result { is_joined_from(joined, sections, shortest) }
  claim is_smooth(result, shortest)

  proof covers_in_order(sections, from, to)
  var smoothed = copy sections
  while fastest_to_slow(smoothed, shortest) is some(speed) {
    // However many passes there have been, the sections are still joined from the original ones.
    invariant divides(smoothed, from, to)
    invariant every joined in smoothed { is_joined_from(joined, sections, shortest) }

    slowed = slow_all_at(speed, smoothed, shortest)
    proof joining_twice(slowed, smoothed, sections, from, to, shortest)
    smoothed = slowed
  }

  smoothed
}

// A section that's slower than each of its neighbors keeps its speed and length, if they're long.
pub proof fn slowest_is_kept(sections: [Limit], index: Size, shortest: Length) {
  require index < sections.size

  spec from = sections[0].stretch.from
  spec to = sections[sections.size - 1].stretch.to

  require divides(sections, from, to)
  require every place, neighbor in sections {
    if place == index - 1 or place == index + 1 {
      neighbor.speed > sections[index].speed and not is_short(neighbor, shortest)
    }
  }

  claim smooth(sections, shortest).has(sections[index])

  smoothed = smooth(sections, shortest)
  covers_in_order(sections, from, to)
  covers_in_order(smoothed, from, to)
  prove any joined in smoothed { joined.stretch.has(sections[index].stretch.from) }
}

// If the section is short and has a slower neighbor, this returns the speed of its slowest one.
fn slowed_speed(sections: [Limit], index: Size, shortest: Length) -> Speed? {
  section = sections[index]
  if section.stretch.length() >= shortest { return none }

  var slowest = section.speed
  if sections.get(index - 1) is some(before) { slowest = min(slowest, before.speed) }
  if sections.get(index + 1) is some(after) { slowest = min(slowest, after.speed) }
  if slowest < section.speed { slowest } else { none }
}

// Returns the highest speed of any short section that has a slower neighbor.
fn fastest_to_slow(sections: [Limit], shortest: Length) -> Speed? {
  proved require every i in 1..sections.size { sections[i].speed != sections[i - 1].speed }
  claim never panics
  claim if result is none { is_smooth(sections, shortest) }

  var fastest: Speed? = none
  for index, section in sections {
    if slowed_speed(sections, index, shortest) is not none {
      fastest = max(section.speed, fastest else section.speed)
    }
  }

  fastest
}

// Sections of one speed are never neighbors, so slowing one doesn't change what another becomes,
// and one pass can take them all.
fn slow_all_at(speed: Speed, sections: [Limit], shortest: Length) -> List<Limit> {
  proved require sections.size > 0
  spec from = sections[0].stretch.from
  spec to = sections[sections.size - 1].stretch.to
  proved require divides(sections, from, to)
  claim never panics
  claim divides(result, from, to)
  claim every joined in result { is_joined_from(joined, sections, shortest) }

  proof covers_in_order(sections, from, to)
  var slowed = List<Limit>()
  for index, section in sections {
    invariant divides(
      slowed,
      from,
      if index == 0 { from - 1 } else { sections[index - 1].stretch.to },
    )
    invariant every joined in slowed { is_made_of(joined, sections, shortest) }
    invariant if slowed.last() is some(last) and index > 0 and sections[index - 1].speed != speed {
      last.speed == sections[index - 1].speed
    }

    // The last one may have taken its speed from the section that's about to join it.
    invariant every place, joined in slowed {
      has_speed_of_one(joined, sections)
        or (place == slowed.size - 1
          and index < sections.size
          and joined.speed == sections[index].speed < speed)
    }

    var next = section
    if section.speed == speed and slowed_speed(sections, index, shortest) is some(slower) {
      next.speed = slower
    }

    extend(edit slowed, next)
  }

  slowed
}

// Adds the next section, or lengthens the last one if its speed is the same.
fn extend(edit sections: List<Limit>, next: Limit) {
  if edit sections.last() is some(last) and last.speed == next.speed {
    last.stretch.to = next.stretch.to
  } else {
    sections.push(next)
  }
}
