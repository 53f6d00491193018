# Reviews

## 2027-01-09, after `--shortest`
**No bug found.** Some of the rules could hurt a user, and those are listed for the owner below.

### What was tried
- 10,000 random histories and policies through the built program, against a model written for this
  review. All five reports, the warnings and `--shortest` agreed. Each match was compared with every
  pairing, and was as good as NOTES.md promises.
- Files that were cut short, empty, doubled, swapped, linked, piped in or in UTF-16. Repeated keys,
  control characters, odd numbers and dates, the largest values, and odd values of `--shortest`. Each
  was refused or answered sensibly, and nothing panicked. README.md's library sample runs.
- Large inputs of many shapes, none of which took minutes. A million findings took 0.6 s in 20 runs,
  2.4 s scattered over 10,000 runs, and 13 to 20 s when nearly all were new defects. Two runs of 10,000
  faults within one tolerance took 18 s, and 50,000 runs with 50,000 repairs left unmeasured took 11 s.

### For the owner to decide
Each was seen with the example's policy, and neither README.md nor NOTES.md rules it out. The faults
are cracks. Those that can let a train run too fast come first.

1. **A repair can sign off the wrong crack, with no warning.** A run finds 6 at 1000 m and 25 at 1005 m.
   The next reads 3 m long, so it has them at 1003 and 1008. A crew mends the small one, and records
   1003 m. That counts for the severe one, since only first positions are compared. If the next run
   misses both, 30 km/h becomes 120. Should a repair that's in reach of two defects be warned of?
2. **The order of a run's findings can change a speed.** Three runs each find two cracks at 1000 m: 6 and
   8, then 8 and 8, then 8 and 10. That gives 80 km/h. If the first run lists 8 before 6, it gives 30.
   The third run's match is a tie, and rule 7 only covers the order of whole records. README.md didn't
   mention this before. Should a tie take the lower speed?
3. **So can the ids of two runs with the same time.** A crack of 25 is repaired. One run then finds
   nothing, and the other finds 2. That gives 120 km/h if the clean run's id is first, or else 30, with
   no warning.
4. **A crowd's match can miss a closure.** A run finds 4 at 1000 m, 9 at 1002 and 6 at 1006. The next
   finds 9 at 1002, 11 at 1004 and 1 at 1005. The program's match has a misfit of 17, and gives 30 km/h.
   The best has 15, with the 6 grown to 11, which would close the line.
5. **Drift hides growth.** A crack of 6 at 1000 m is next found at 1004 m, and then as 9 at 1006 m.
   That's a second defect and isn't growing, so the speed is 120 km/h and not 80.
6. **Clamps can ease more than was meant.** One clamp opens the line over two critical cracks on one
   meter. A clamp that fails as its crack goes from 42 to 90 can be replaced at once, for 30 km/h again.
   A repaired crack's clamp still holds a year later if no run has measured it, while `clamps` prints
   "No clamps."
7. **`--shortest` can spread a closure for kilometers.** There's a crack of 42 at 1000 m, and one of 6
   every 250 m from 1250 to 18250 m. With `--shortest 200`, 945 to 18305 m is closed, where only 111 m
   has to be. Each short stretch joins the closure in turn, and `restrictions` doesn't show it.
8. **`--shortest` can leave a stretch short, with no warning.** A lone crack of 42 still closes 111 m with
   `--shortest 200`. That's NOTES.md's open question. The ticket's step 2 would sign it at 160 km/h.
9. **The listed work may leave a restriction.** With clusters off, there's 6 at 1000 m, and 4 at 1008
   and at 1016. The first two are repaired, as listed. The check run reports the third at 1012 m, so the
   second seems to have returned, and 953 to 1063 m is held at 120 km/h.
10. **A fault that one run repeats can close the line.** The same finding of 25, listed three times,
    makes a cluster. The line is closed, with no warning, where one finding gives 30 km/h.

### What's called proved
Each of README.md's proved rules has claims that bear it out. Two slips, planted in a scratch copy, show
where they stop. In one, a replay moved each clamp by a meter. In the other, each run erased the earlier
warnings. The changed functions' claims were still proved, so README.md now names both gaps.

## 2027-01-09, a second review of the same code
**No bug found.** This one looked where the first didn't, and has nine more cases for the owner.

### What was tried
- 5,000 lines with known faults, and runs that misplace or miss them. Once a run had seen every fault,
  none was passed faster than its size allows. Doing just the work that a restriction printed, with a
  clean check run, always lifted it. Moving the line, mixing time zones and giving coverage a meter at a
  time changed no speed, and `--as-of` was the same as leaving out the later records.
- 40,000 small crowds whose last run was repeated under a new id. Five changed a speed (case 17).
- Time zones, a leap second, fractions of a second, very long deadlines, sizes with exponents, a
  byte-order mark and 20,000 files. Each was refused or read rightly.
- A full or closed output, and pipes that stalled for 75 s. None of 50,000 warnings was lost to a stall.
- Times as one setting grew: `within` and `margin` up to the whole line, and `tolerance` up to 5 km.
  With 50,000 faults, none took over 10 s. Of about 15,000 long rows of close faults, only those that
  repeat a pattern were slow (case 19).

### For the owner to decide
The numbers go on from the first review's. Each was seen with the example's policy and cracks, and
neither README.md nor NOTES.md rules it out. Those that can let a train run too fast come first.

11. **A repair that ends during a run can hide its own failure.** A crack of 42 at 1000 m is clamped at
    02:00. A run begins at 20:00, the repair ends at 20:30, and the train then gets there and finds 44.
    The finding counts as before the repair. A month later the speed is still 30 km/h, with no repair
    listed and no warning. If the repair ends at 19:30, the line is closed. Should a run have an end time?
12. **A failed repair can be "measured clean" a meter from its last reading.** A crack of 25 is found at
    1000 m, and then at 1005 m, where it's repaired. The check run finds 9 at 1006 m. The crack clears,
    and the 9 is a new defect that isn't recurring, for 120 km/h. At 1005 m it would give 30.
13. **A cluster doesn't fail a critical crack's clamp.** A crack at 1000 m is clamped, and a run then finds
    it unchanged, with cracks of 6 at 1020 and 1040 m. If its size is 25, its grade rises, the clamp fails
    and the line is closed. If it's 42, there's no grade to rise to, so the worse crack keeps 30 km/h.
14. **The library takes a record from the future, which only the command refuses.** A crack of 42 is found
    and repaired in January 2027, and a clean run is dated 2072. Called as in README.md's sample, the
    library gives no restriction and no warning. It then refuses today's run as out of order.
15. **A mistyped year can hide a closure from the command too.** A crack of 6 at 1000 m is found in March
    2026, repaired in April and measured clean in May. A run on 5 January 2027 finds 42 there, but is
    dated 2026. The speed is 160 km/h, with no warning. One that's dated 2072 is refused, but a job that
    always passes today's time as `--as-of` drops it without a word.
16. **One stray meter stops every report.** A crack at 2 m is next reported at -1 m, which is within
    tolerance but off the line. The command exits with 1, so a closure at 9000 m isn't printed either.
17. **A run that finds just what the last one did can close the line.** The first finds 12 at 1003 m and 4
    at 1011. The second finds 1 at 1004, 7 at 1005, 7 at 1006 and 11 at 1007, for 30 km/h. The third
    finds the same four, but is matched differently, with a misfit of 15 where the second's match would
    have 9. A 7 seems to have grown to 11, and 956 to 1066 m is closed. This is case 4's gap again.
18. **One low reading can close the line.** A crack reads 25, 22 and 25 in three runs. It counts as
    growing, though it's never been above its first size, so 30 km/h becomes closed until it's mended or
    clamped.
19. **A long row of faults that repeats a pattern is slow.** A run finds a crack on each of 39,999 meters
    in a row, with sizes 8, 5, 8, 5 and so on. The next finds them all 2 m earlier, and one more at the far
    end. With the line lengthened to fit, that took 116 s, against 31 s for 20 km and 7.5 s for 10 km.
    The 20 km take under 0.1 s without the extra crack, or without `size_per_meter`. It isn't counted as a
    bug, since no real run is that regular: with one finding in 1,000 missed, the 20 km took 1 s.
