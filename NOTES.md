# Notes

## Open questions
SPEC.md is silent on these. Each has the answer that the program gives today.
- **Can a defect clear with no repair?** No. A run that passes over it and finds nothing may have
  missed it. To close a false alarm, record the site visit as a repair.
- **Can a grade fall before the defect clears?** No, not after a smaller reading, and not when the
  rest of its cluster is mended.
- **Is a measurement clean if it has a finding that was matched to the defect next door?** No, if that
  finding is of the same kind and within tolerance, since it could be either one's.
- **Can escalation alone close the line?** Yes, if it reaches a grade whose speed is 0.
- **Has a line several tracks, or several line speeds?** No. Keep a policy and records for each.

## Rules that must always hold
1. Wherever restrictions overlap, the lowest speed governs.
2. A run that skipped a stretch never clears a defect there.
3. A defect clears only when it's been repaired, and a later run has measured it clean.
4. Each finding belongs to exactly one defect, of its own kind and within tolerance.
5. Until a defect clears, its grade never falls and its deadline never moves later.
6. Doing the work that's listed for a restriction lifts it.
7. A record that's refused changes nothing, and the order in which records are filed doesn't matter.
