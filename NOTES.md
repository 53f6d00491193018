# Notes

## Open questions
None.

## Rules that must always hold
1. Wherever restrictions overlap, the lowest speed governs.
2. A run that skipped a stretch never clears a defect there.
3. A defect clears only when it's been repaired, and a later run has measured it clean.
4. Whatever the sizes, each finding belongs to exactly one defect, of its own kind and within tolerance.
5. Until a defect clears, its grade never falls and its deadline never moves later.
6. Doing the work that's listed for a restriction lifts it, unless the run that checks it raises
   another defect's grade.
7. A record that's refused changes nothing, and the order in which records are filed doesn't matter.
8. A repair that could as well be for a defect on its other side signs off neither, and is warned of.
9. A clamp eases only its own defect, only while it holds, and never restores the line speed.
10. However often it's clamped, an unrepaired defect is never eased past its deadline.
11. Clamps change no match, grade, deadline or clearing, and without them every report is as it was.
12. A clamp that has lapsed or failed never holds again.
13. Smoothed or not, every meter of the line has exactly one speed, and neighboring stretches differ.
14. Smoothing never raises the speed of any meter, and only `speeds --shortest` is smoothed.
15. A clamp fails for the same causes at the worst grade as at any other.
16. The library accepts no record that's later than the time that its caller gives, and reads no clock.
17. The order in which a run lists its findings changes no speed, grade or deadline.
18. Smoothing gives the same speeds from either end of the line.
19. A short stretch that's slower than each of its neighbors keeps its speed and length. It only
    changes if a neighbor is short too, and is slowed.
20. `clamps` lists every clamp that holds.

## Other rules
Matching
- Two findings of one run are never the same defect, however close they are. So a fault that one run
  reports twice is two defects, which count toward a cluster.
- A run's findings are matched together: as many as possible, then reopening as few cleared defects
  as possible, then by the least total misfit if their kind has a `size_per_meter`, and then by the
  least total distance.
- A pair's misfit is its distance in meters, plus the difference between the finding's size and the
  defect's latest, divided by `size_per_meter`. Nothing is rounded. For a cleared defect, it's just
  the distance. A difference in size never makes a new defect.
- With at most two findings and two defects in reach of each other, the match is the best one. In a
  larger crowd no single trade fits better, though a chain of them may.
- Sizes settle what's still tied. Findings go to the defects whose latest sizes are closest, with a
  cleared defect's taken as 0, so that no finding would fit better by trading for another defect.
- A finding below every band is still a defect, of the mildest grade.
- A finding counts even if it's outside what its run covered or measures.
- Defects are numbered in the order that they were found, so filing an earlier run late renumbers them.

Grades and deadlines
- Defects are graded after each run. Escalation stops at the worst grade, and can close the line by
  itself, if it reaches a grade whose speed is 0.
- A grade doesn't fall after a smaller reading, or when the rest of its cluster is mended.
- A history has an entry when a grade rises, so it has none for the mildest grade.
- Every defect that hasn't cleared counts toward a cluster, whatever its kind, even if it's repaired.
- A defect is recurring from its first return on. Further returns add no more grades.
- A deadline is the earliest that any of the defect's grades has given, each counted from the run
  that gave it, in days of 24 hours. A repair that didn't hold doesn't extend it.
- A missed deadline is shown as overdue. It changes no speed, except that a clamp lapses.
- When a cleared defect returns, its grade, deadline and growth start again.

Repairs and work
- A repair counts for each uncleared defect of its kind that was first reported in its stretch. If
  there's none, it counts for the nearest within tolerance, and for all of those if they share a meter.
- If the nearest are equally near on its two sides, it counts for no defect, even if one of them has
  already been repaired.
- A repair that counts for no defect is still accepted. The command warns of each, in the order that
  they take effect.
- A run that passes over an unrepaired defect and finds nothing may have missed it, so it stays open.
  To close a false alarm, record the site visit as a repair.
- One run has to cover a whole window. Two that each cover a part don't add up.
- A measurement isn't clean if it has a finding of the same kind within tolerance, even one that was
  matched to the defect next door.
- A restriction's work includes repairing any open defect of the same kind whose window overlaps one
  that has to be measured.
- The run that checks the work can restrict the stretch anew (rule 6), even if nothing has changed on
  the track. If an open defect is reported so that it fits its neighbor better, the neighbor seems to
  have grown or returned. An open defect isn't preferred to a repaired one, since that could hide a
  repair that failed.

Clamps
- A clamp picks its defects as a repair of that one meter would. So it doesn't pass over a nearer
  defect that it can't be fitted to, and a repaired defect counts in a tie.
- A clamp that isn't fitted leaves an earlier one as it was, and adds nothing to a history.
- A clamp of a kind that has no `clamp` is accepted, and warned of like any other that isn't fitted.
- A warning that names a defect gives where that was first reported, and not where the clamp was.
- A clamp's growth is counted from the defect's latest size when it was fitted, so a new clamp starts
  that count again. The defect's own growth doesn't start again, and nor does the highest that its band
  and escalations have reached.
- Only a clamp that holds can fail. One that has lapsed, or whose defect clears, ends with no entry.
- After `then`, the `clamps` report gives the defect's own speed. A neighbor's may be lower.
- The time that a caller gives for speeds only decides which clamps hold. It takes back no later
  record, so a clamp that has since failed or been replaced eases nothing at an earlier time.

Smoothing
- A short stretch that had no slower neighbor is taken later, if it's still short when a neighbor
  becomes slower than it.
- METERS may be longer than the line. One that doesn't fit a signed 64-bit number is a wrong argument.

Records
- At the same time, runs come first, then clamps, then repairs, each in order of id. That's for a
  replay, which the command always does. Records that a caller adds one by one take effect as they're
  added.
- So if two runs have the same time and only one finds a repaired defect, their ids decide. If the
  clean one is first, the defect clears and returns, so its grade starts again and may be lower.
- A line has one track and one line speed. For several, keep a policy and records for each.
- A `size_per_meter` has to be above 0, with up to three decimals, or the policy is refused.
- A `clamp` needs both `days` and `speeds`. Its `speeds` may be empty, and then it fits no defect.
- A repeated id, an unknown kind or field, or a finding, clamp or repair that's off the line is
  refused, and the command then prints no report. A run may cover track beyond the line's ends.
- The refusal of a run with several bad findings names the first that it lists.
- The command refuses a record from the future, unless `--as-of` is given, which leaves it out.
