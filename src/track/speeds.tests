import random
import ./stretch { Meter }
import ./test_helpers/samples { span }

fn limit(from: Meter, to: Meter, speed: Speed) -> Limit { Limit { stretch: span(from, to), speed } }

test "a line with no limits is one section" {
  expect profile(span(0, 99), 160, []) == [limit(0, 99, 160)]
}

test "the lowest speed governs an overlap, and the milder one resumes after it" {
  expect profile(span(0, 99), 160, [limit(20, 30, 0), limit(10, 50, 80)]) == [
    limit(0, 9, 160),
    limit(10, 19, 80),
    limit(20, 30, 0),
    limit(31, 50, 80),
    limit(51, 99, 160),
  ]
}

test "limits of one speed join if they touch, and not across a meter's gap" {
  expect profile(span(0, 40), 160, [limit(0, 9, 80), limit(10, 19, 80), limit(21, 40, 80)])
    == [limit(0, 19, 80), limit(20, 20, 160), limit(21, 40, 80)]
}

test "a limit never raises the line speed" {
  expect profile(span(0, 99), 60, [limit(10, 20, 120)]) == [limit(0, 99, 60)]
}

// Lays out sections of these lengths and speeds from 0 m, and joins neighbors of the same speed.
fn laid_out(parts: [(Int, Int)]) -> List<Limit> {
  var sections = List<Limit>(), from = 0
  for (length, speed) in parts {
    sections.push(limit(from, from + length - 1, speed))
    from += length
  }

  joined(sections)
}

fn joined(sections: [Limit]) -> List<Limit> {
  sections
    .chunks_by(section => section.speed)
    .map(same => limit(same[0].stretch.from, same[same.size - 1].stretch.to, same[0].speed))
}

test "a section is short if it has fewer meters than the shortest, counting both ends" {
  sections = [limit(945, 1055, 30), limit(1056, 1059, 160), limit(1060, 1170, 30)]
  expect smooth(sections, each(1, 4)) == sections
  expect smooth(sections, each(5, Int.max_value())) == [limit(945, 1170, 30)]
}

test "a short section takes the speed of its slower neighbor, or of its only one" {
  expect smooth(laid_out([(9, 0), (1, 160), (9, 80)]), 5) == laid_out([(10, 0), (9, 80)])
  expect smooth(laid_out([(9, 80), (1, 160), (9, 0)]), 5) == laid_out([(9, 80), (10, 0)])
  expect smooth(laid_out([(1, 160), (9, 80), (1, 160)]), 5) == laid_out([(11, 80)])
}

test "short sections are taken fastest first, with their new lengths" {
  expect smooth(laid_out([(3, 120), (3, 80), (9, 30)]), 5) == laid_out([(6, 80), (9, 30)])
  expect smooth(laid_out([(9, 30), (3, 80), (3, 120)]), 5) == laid_out([(9, 30), (6, 80)])
}

test "a short section with no slower neighbor keeps its speed" {
  sections = laid_out([(1, 30), (9, 160), (1, 0), (9, 160), (1, 80)])
  expect smooth(sections, 5) == sections
}

test "a section that was passed over is taken once it has a slower neighbor" {
  expect smooth(laid_out([(9, 160), (3, 80), (3, 120), (9, 30)]), 5)
    == laid_out([(9, 160), (15, 30)])
}

// The steps as README.md gives them, one at a time.
fn smooth_by_steps(original: [Limit], shortest: Int) -> List<Limit> {
  var sections = copy original
  loop {
    var choices = List<(Int, Int, Speed)>()
    for index, section in sections {
      neighbors = [index - 1, index + 1].filter_map(place => sections.get(place)?.speed)
      if section.stretch.to - section.stretch.from + 1 < shortest
          and neighbors.min() is some(slower)
          and slower < section.speed {
        choices.push((-section.speed, index, slower))
      }
    }

    (_, chosen, speed) = choices.min() else return sections
    sections[chosen].speed = speed
    sections = joined(sections)
  }
}

test "smoothing follows the steps" (seed: u64) {
  var rng = random.new(seed)
  sparse = laid_out(List.filled_by(rng.below(12), _ => (rng.between(1, 6), 40 * rng.below(5))))
  for sections in [sparse, crowded_line(seed)] {
    for shortest in 1..=30 {
      expect smooth(sections, shortest) == smooth_by_steps(sections, shortest)
    }
  }
}

fn mirrored(sections: [Limit]) -> List<Limit> {
  sections.reversed()
    .map(section => limit(-section.stretch.to, -section.stretch.from, section.speed))
}

// Few speeds and short sections make for long rows that could all be joined.
fn crowded_line(seed: u64) -> List<Limit> {
  var rng = random.new(seed)
  speeds = rng.between(2, 6)
  laid_out(List.filled_by(rng.between(1, 40), _ => (rng.between(1, 6), 40 * rng.below(speeds))))
}

test "smoothing gives the same speeds from either end of the line" (seed: u64) {
  sections = crowded_line(seed)
  for shortest in 1..=30 {
    expect smooth(mirrored(sections), shortest) == mirrored(smooth(sections, shortest))
  }
}

test "a speed spreads by less than the shortest length for each faster speed on the line" (
  seed: u64,
) {
  sections = crowded_line(seed)
  speeds = Set.of(sections.map(section => section.speed))
  for shortest in 1..=30 {
    for section in smooth(sections, shortest) {
      reach = (shortest - 1) * speeds.count(speed => speed > section.speed)
      sources = sections.filter(source => source.speed == section.speed)
      for meter in section.stretch.from..=section.stretch.to {
        expect sources.any(source => source.stretch.distance_to(meter) <= reach)
      }
    }
  }
}
