// Lemmas for the claims on smoothing.
part of speeds

proof fn joining_twice(
  twice: [Limit],
  once: [Limit],
  originals: [Limit],
  from: Int,
  to: Int,
  shortest: Int,
) {
  require divides(once, from, to), divides(twice, from, to)
  require every joined in once { is_joined_from(joined, originals, shortest) }
  require every joined in twice { is_joined_from(joined, once, shortest) }
  claim every joined in twice { is_joined_from(joined, originals, shortest) }

  covers_in_order(once, from, to)
  covers_in_order(twice, from, to)
  prove every joined in twice {
    every original in originals {
      meter = max(joined.stretch.from, original.stretch.from)
      if original.stretch.overlaps(joined.stretch) {
        any part in once { part.stretch.has(meter) }
      }
    }
  }
}
