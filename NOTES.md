# Notes

## Rules that must always hold
1. Wherever restrictions overlap, the lowest speed governs.
2. A defect clears only when it's been repaired, and a later run has measured it clean. A run that
   skipped a stretch never clears a defect there.
3. Whatever the sizes, each finding belongs to exactly one defect, of its own kind and within tolerance.
4. Until a defect clears, its grade never falls and its deadline never moves later.
5. Doing the work that's listed for a restriction lifts it, unless the run that checks it raises
   another defect's grade.
6. The library reads no clock, and refuses a record that's later than the time that its caller gives.
   A record that's refused changes nothing.
7. The order in which records are filed doesn't matter, and the order in which a run lists its findings
   changes no speed, grade or deadline.
8. A repair that could as well be for a defect on its other side signs off neither, and is warned of.
9. A clamp eases only its own defect, and never to the line speed. It does so only while it holds, and
   never again once it has lapsed or failed. However often it's clamped, an unrepaired defect is never
   eased past its deadline.
10. Clamps change no match, grade, deadline or clearing.
11. A clamp fails for the same causes at the worst grade as at any other.
12. `clamps` lists every clamp that holds.
13. Smoothed or not, every meter of the line has exactly one speed, and neighboring stretches differ.
    Only `speeds --shortest` is smoothed. Smoothing raises no meter's speed, and is the same from either
    end of the line. A short stretch that's slower than each of its neighbors keeps its speed and length,
    unless a neighbor is short too, and is slowed.

## Other rules
These are the ones that neither SPEC.md nor README.md gives.

Matching
- A fault that one run reports twice is two defects, which both count toward a cluster.
- Where sizes settle a tie, findings go to the defects whose latest sizes are closest. A cleared
  defect's is taken as 0.
- An open defect isn't preferred to a repaired one, since that could hide a repair that failed.
- A finding below every band is still a defect, of the mildest grade.
- A finding counts even if it's outside what its run covered or measures.
- Defects are numbered in the order that they were found, so filing an earlier run late renumbers them.

Grades and deadlines
- Escalation can close the line by itself, if it reaches a grade whose speed is 0.
- A history has an entry when a grade rises, so it has none for the mildest grade.
- Every defect that hasn't cleared counts toward a cluster, whatever its kind, even if it's repaired.
- A defect is recurring from its first return on. Further returns add no more grades.
- When a cleared defect returns, its growth is counted afresh.
- A deadline's days are 24 hours each. A missed one is shown as overdue, and changes no speed, except
  that a clamp lapses.

Repairs and work
- A defect that's already repaired still counts in a tie between the two sides of a repair or a clamp.
- A run that finds nothing at an unrepaired defect may have missed it. So to close a false alarm, record
  the site visit as a repair.
- A finding in a defect's window spoils its measurement even if it's matched to the defect next door.
  So the defects that could spoil one are the open ones of that kind whose windows overlap it.

Clamps
- A clamp doesn't pass over a nearer defect that it can't be fitted to.
- A clamp that isn't fitted leaves an earlier one as it was, and adds nothing to a history.
- A policy's `clamp` needs both `days` and `speeds`. If a kind has no `clamp`, or its `speeds` are
  empty, a clamp of that kind is accepted, and warned of like any other that isn't fitted.
- A new clamp doesn't restart the defect's own growth, or the highest that its band and escalations have
  reached.
- Only a clamp that holds can fail. One whose defect clears ends with no entry in the history.
- After `then`, the `clamps` report gives the defect's own speed. A neighbor's may be lower.
- If a caller asks for the speeds at an earlier time, a clamp that has since failed or been replaced
  eases nothing.

Records and the command
- Records that a caller adds one by one take effect as they're added, even if they have the same time.
- A run may cover track beyond the line's ends.
- A file with an unknown field is refused. After any refusal, the command prints no report.
- The refusal of a run with several bad findings names the first that it lists.
- With `--as-of`, a later record is left out, even one that would be refused as from the future.
- Warnings are printed in the order that their records take effect. One that names a defect gives where
  that was first reported, and not where the clamp or the repair was.
- `--shortest` may be longer than the line. One that doesn't fit a signed 64-bit number is a wrong
  argument.
