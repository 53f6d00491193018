# Notes

## Open questions
SPEC.md is silent on these. Each has the answer that the program gives today.
- **Should size count for more than a meter or two in a match?** It only settles ties, so the nearer
  finding wins however unlikely its size. With the example's policy, a crack of 9 at 1000 m that's next
  reported as 12 at 1001 m, beside a new one of 1 at 1000 m, isn't seen to grow, and gets 80 km/h and
  not 30. And with cracks of 1 at 1000 m and 25 at 1003 m, a report of 25 at 1001 m closes the line.
  Weighing size against distance would need a number in the policy.
- **What if two runs have the same time, and only one finds a repaired defect?** Their ids decide. If
  the clean one is first, the defect clears and returns, so its grade starts again and may be lower.
- **Can a defect clear with no repair?** No. A run that passes over it and finds nothing may have
  missed it. To close a false alarm, record the site visit as a repair.
- **Can a grade fall before the defect clears?** No, not after a smaller reading, and not when the
  rest of its cluster is mended.
- **Is a measurement clean if it has a finding that was matched to the defect next door?** No, if that
  finding is of the same kind and within tolerance, since it could be either one's.
- **Does the work lift a restriction if the run that checks it finds a fault nearby?** Not always. The
  defects that caused it clear, but the finding can raise another's grade, and so restrict the stretch
  anew. That can happen when nothing has changed on the track: if an open defect is reported nearer to
  its neighbor, then the neighbor seems to have grown or returned. The register can't tell that from
  the real thing, so it restricts. Preferring an open defect to a repaired one would make this
  rarer, but could hide a repair that failed.
- **Can escalation alone close the line?** Yes, if it reaches a grade whose speed is 0.
- **Has a line several tracks, or several line speeds?** No. Keep a policy and records for each.

## Rules that must always hold
1. Wherever restrictions overlap, the lowest speed governs.
2. A run that skipped a stretch never clears a defect there.
3. A defect clears only when it's been repaired, and a later run has measured it clean.
4. Each finding belongs to exactly one defect, of its own kind and within tolerance.
5. Until a defect clears, its grade never falls and its deadline never moves later.
6. Doing the work that's listed for a restriction lifts it, unless the run that checks it raises
   another defect's grade (see the open questions).
7. A record that's refused changes nothing, and the order in which records are filed doesn't matter.
8. A repair that could as well be for a defect on its other side signs off neither, and is warned of.

## Other rules
Matching
- Two findings of one run are never the same defect, however close they are. So a fault that one run
  reports twice is two defects, which count toward a cluster.
- A run's findings are matched together: as many as possible, then reopening as few cleared defects
  as possible, then by the least total distance.
- Sizes settle what's still tied. Findings go to the defects whose latest sizes are closest, with a
  cleared defect's taken as 0, so that no finding would fit better by trading for another defect.
- A finding below every band is still a defect, of the mildest grade.
- A finding counts even if it's outside what its run covered or measures.
- Defects are numbered in the order that they were found, so filing an earlier run late renumbers them.

Grades and deadlines
- Defects are graded after each run. Escalation stops at the worst grade.
- A history has an entry when a grade rises, so it has none for the mildest grade.
- Every defect that hasn't cleared counts toward a cluster, whatever its kind, even if it's repaired.
- A defect is recurring from its first return on. Further returns add no more grades.
- A deadline is the earliest that any of the defect's grades has given, each counted from the run
  that gave it, in days of 24 hours. A repair that didn't hold doesn't extend it.
- A missed deadline is shown as overdue, and changes no speed.
- When a cleared defect returns, its grade, deadline and growth start again.

Repairs and work
- A repair counts for each uncleared defect of its kind that was first reported in its stretch. If
  there's none, it counts for the nearest within tolerance, and for all of those if they share a meter.
- If the nearest are equally near on its two sides, it counts for no defect, even if one of them has
  already been repaired.
- A repair that counts for no defect is still accepted. The command warns of each, in the order that
  they take effect.
- One run has to cover a whole window. Two that each cover a part don't add up.
- A restriction's work includes repairing any open defect of the same kind whose window overlaps one
  that has to be measured.

Records
- At the same time, runs come before repairs, and then records go in order of id. That's for a replay,
  which the command always does. Records that a caller adds one by one take effect as they're added.
- A repeated id, an unknown kind or field, or a finding or repair that's off the line is refused, and
  the command then prints no report. A run may cover track beyond the line's ends.
- The command refuses a record from the future, unless `--as-of` is given.
