# Reviews

## 2027-01-09, after `--shortest`
**No bug found.** Some of the rules could hurt a user, and those are listed for the owner below.

### What was tried
- 10,000 random histories and policies through the built program, against a model written for this
  review. All five reports, the warnings and `--shortest` agreed. Each match was compared with every
  pairing, and was as good as NOTES.md promises.
- Files that were cut short, empty, doubled, swapped, linked, piped in or in UTF-16. Repeated keys,
  control characters, odd numbers and dates, the largest values, and odd values of `--shortest`. Each
  was refused or answered sensibly, and nothing panicked. README.md's library sample runs.
- Large inputs of many shapes, none of which took minutes. A million findings took 0.6 s in 20 runs,
  2.4 s scattered over 10,000 runs, and 13 to 20 s when nearly all were new defects. Two runs of 10,000
  faults within one tolerance took 18 s, and 50,000 runs with 50,000 repairs left unmeasured took 11 s.

### For the owner to decide
Each was seen with the example's policy, and neither README.md nor NOTES.md rules it out. The faults
are cracks. Those that can let a train run too fast come first.

1. **A repair can sign off the wrong crack, with no warning.** A run finds 6 at 1000 m and 25 at 1005 m.
   The next reads 3 m long, so it has them at 1003 and 1008. A crew mends the small one, and records
   1003 m. That counts for the severe one, since only first positions are compared. If the next run
   misses both, 30 km/h becomes 120. Should a repair that's in reach of two defects be warned of?
2. **The order of a run's findings can change a speed.** Three runs each find two cracks at 1000 m: 6 and
   8, then 8 and 8, then 8 and 10. That gives 80 km/h. If the first run lists 8 before 6, it gives 30.
   The third run's match is a tie, and rule 7 only covers the order of whole records. README.md didn't
   mention this before. Should a tie take the lower speed?
3. **So can the ids of two runs with the same time.** A crack of 25 is repaired. One run then finds
   nothing, and the other finds 2. That gives 120 km/h if the clean run's id is first, or else 30, with
   no warning.
4. **A crowd's match can miss a closure.** A run finds 4 at 1000 m, 9 at 1002 and 6 at 1006. The next
   finds 9 at 1002, 11 at 1004 and 1 at 1005. The program's match has a misfit of 17, and gives 30 km/h.
   The best has 15, with the 6 grown to 11, which would close the line.
5. **Drift hides growth.** A crack of 6 at 1000 m is next found at 1004 m, and then as 9 at 1006 m.
   That's a second defect and isn't growing, so the speed is 120 km/h and not 80.
6. **Clamps can ease more than was meant.** One clamp opens the line over two critical cracks on one
   meter. A clamp that fails as its crack goes from 42 to 90 can be replaced at once, for 30 km/h again.
   A repaired crack's clamp still holds a year later if no run has measured it, while `clamps` prints
   "No clamps."
7. **`--shortest` can spread a closure for kilometers.** There's a crack of 42 at 1000 m, and one of 6
   every 250 m from 1250 to 18250 m. With `--shortest 200`, 945 to 18305 m is closed, where only 111 m
   has to be. Each short stretch joins the closure in turn, and `restrictions` doesn't show it.
8. **`--shortest` can leave a stretch short, with no warning.** A lone crack of 42 still closes 111 m with
   `--shortest 200`. That's NOTES.md's open question. The ticket's step 2 would sign it at 160 km/h.
9. **The listed work may leave a restriction.** With clusters off, there's 6 at 1000 m, and 4 at 1008
   and at 1016. The first two are repaired, as listed. The check run reports the third at 1012 m, so the
   second seems to have returned, and 953 to 1063 m is held at 120 km/h.
10. **A fault that one run repeats can close the line.** The same finding of 25, listed three times,
    makes a cluster. The line is closed, with no warning, where one finding gives 30 km/h.

### What's called proved
Each of README.md's proved rules has claims that bear it out. Two slips, planted in a scratch copy, show
where they stop. In one, a replay moved each clamp by a meter. In the other, each run erased the earlier
warnings. The changed functions' claims were still proved, so README.md now names both gaps.
