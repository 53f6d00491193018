// Any part of the line, which may be in many pieces.
import ./stretch { Meter, Stretch, is_covered, max_meters }

pub type Area { pub readonly parts: List<Stretch> }
  claim are_apart(@parts)

// They're in order, with at least a meter between each and the next.
spec fn are_apart(parts: [Stretch]) -> Bool {
  every later in 0..parts.size {
    every earlier in 0..later { parts[earlier].to + 1 < parts[later].from }
  }
}

pub spec fn Area.has(self, meter: Int) -> Bool { is_covered(meter, @parts) }

// The pieces may be in any order, and may touch or overlap.
pub fn Area.of(pieces: [Stretch]) -> Area {
  claim every meter: Int { result.has(meter) == is_covered(meter, pieces) }

  in_order = pieces.sorted_by(piece => piece.from)
  var parts = List<Stretch>()
  for done, piece in in_order {
    invariant every part in parts {
      every later in in_order[done..] { part.from <= later.from }
    }

    invariant every meter: Int {
      is_covered(meter, parts) == is_covered(meter, in_order[..done])
    }

    if edit parts.last() is some(last) and piece.from <= last.to + 1 {
      last.to = max(last.to, piece.to)
    } else {
      parts.push(piece)
    }
  }

  Area { parts }
}

// Returns the track that's within `reach` of any of the positions.
pub fn Area.around(positions: [Meter], reach: Int) -> Area {
  require 0 <= reach <= 2 * max_meters
  claim every meter: Meter {
    result.has(meter) == positions.any(at => at - reach <= meter <= at + reach)
  }

  Area.of(positions.map(at => Stretch {
    from: max(at - reach, -max_meters),
    to: min(at + reach, max_meters),
  }))
}

pub fn Area.covers(self, place: Stretch) -> Bool {
  claim result == every meter in place.from..=place.to { @has(meter) }

  first = @parts.partition_point(part => part.to < place.from)
  part = @parts.get(first) else return false
  part.from <= place.from and place.to <= part.to
}
