# Track defects and restrictions

A library that joins the findings of repeated inspection runs into lasting track defects. It raises
the grade of those that cluster, grow or return, and works out the speed that's allowed along the
line, with the work that would lift each restriction. A small command drives it.

## The command
`stet build` writes it to tmp/main.

    tmp/main restrictions example/policy.json example/autumn.json example/winter.json

That prints four restrictions, of which this is the first:

    1145 to 1255 m: 80 km/h
      D1 crack at 1200 m is major (minor by size, growing), and sets this speed
        repair by 2026-12-04T02:00:00Z (overdue)
        measure 1195 to 1205 m clean
      D4 twist at 1280 m is minor, and has a milder limit here
        repair by 2027-02-05T02:00:00Z
        measure 1270 to 1290 m clean

| Report | What it prints |
|-|-|
| `speeds` | The speed on every stretch of the line. See also [Speeds for signs](#speeds-for-signs) |
| `restrictions` | Each stretch that's below the line speed, and the work that would restore it |
| `work` | Every defect that hasn't cleared, in order of deadline |
| `history` | Every defect's findings, grades, clamps, repairs and clean measurements |
| `clamps` | Each defect whose clamp holds. Open ones are soonest to lapse first, with their own speed after that |

It takes one policy, and then files of records in any order. It saves nothing. To see the line as it
was, add `--as-of 2026-11-01T00:00:00Z`. It exits with 1 if it refuses the input, 2 for a wrong
argument or a file that can't be read, and 3 if output was lost.

### Speeds for signs
`speeds` can have stretches that are too short to sign. `--shortest METERS` smooths them, starting from
the speeds at the report's time, clamps included:

1. A stretch is *short* if it has fewer than METERS meters, counting both ends.
2. Of the short stretches that have a slower neighbor, take the fastest, and the first along the line
   among equals. It gets the speed of the slower of its two neighbors, or of its only one at an end of
   the line. Closed counts as 0 km/h.
3. Neighbors that now have the same speed are joined.
4. That repeats with the new lengths, until no short stretch has a slower neighbor.

With the example's policy, severe cracks at 1000 m and 1115 m leave 4 m at 160 km/h between two stretches
at 30 km/h. With `--shortest 100`, the table is:

    from     to  km/h
       0    944   160
     945   1170    30
    1171  20000   160

Smoothing gives the same speeds from either end of the line, and raises none. So **a short stretch that's
slower than each of its neighbors keeps its speed and length,** unless a neighbor is short too, and is
slowed. A lone critical crack closes 111 m, and just those stay closed with `--shortest 200`.

METERS is a whole number, and at least 1. Any other value is a wrong argument, and so is the option with
any other report. So `restrictions` still gives the stretches as they are before smoothing.

## The input
Positions are whole meters, and a stretch includes both ends. example/ has a sample of each file.
Its numbers are made up, and aren't from any railway's standard.

| In the policy | Meaning |
|-|-|
| `line`, `line_speed` | The line's two ends, and its speed in km/h |
| `grades` | Mildest first. Each has its `repair_days`, and may have a `speed`. 0 closes the line |
| a kind's `tolerance` | How far a finding may be from where its defect was first reported. That much on each side is the defect's *window* |
| a kind's `bands` | The smallest size that earns each grade. Sizes have up to three decimals |
| a kind's `growth` | A defect that's this much above its smallest size is *growing* |
| a kind's `size_per_meter` | Optional. In a match, a difference of this much in size counts like one meter of distance. It's above 0, with up to three decimals |
| a kind's `clamp` | Optional. How many `days` a clamp holds, and the `speeds` that it allows. See [Clamps](#clamps) |
| `cluster` | `count` defects `within` so many meters are *clustered* |
| `recurrence_days` | A defect that's found after its repair, or up to this long after it cleared, is *recurring* |
| `margin` | How far a restriction reaches beyond the window, on each side |

Growing, clustered and recurring each add one grade to the band of the latest size.

A **run** has the time that it began, the kinds that it `measures`, the stretches that it `covered`
and its findings. A **repair** has the time that it ended, a kind and a stretch. A repaired defect
keeps its restriction until a later run covers its whole window, and finds none of its kind there.

A repair with no uncleared defect of its kind in its stretch counts for the nearest within tolerance.
If there's none, or the nearest are equally near on its two sides, it counts for nothing. The command
then warns, and still exits with 0. To settle it, correct the repair's stretch.

    trackdefects: warning: W2: the crack at 1000 m is as near as the one at 1008 m, so it counts for neither

Records take effect in order of time. At the same time, runs come first, then clamps, then repairs,
each in order of id, compared as text, so R10 is before R9. **That order can change a speed.** Say that
two runs have the same time, and only one finds a repaired defect. If the clean one is first, the
defect clears and returns, so its grade starts again, and may be lower than if it had never cleared.
Give each run its true time.

### Two limits
- **A repair goes by where defects were first reported,** and not by their later findings. So record it at
  the position that `work` prints, or it may count for a neighbor, with no warning.
- **All of a run's findings count from when it began.** So file a run as two if a repair ended while it
  was under way, the second beginning after that repair. Otherwise a finding that shows that the repair
  failed counts as before it.

### Clamps
A clamp lets trains pass slowly over a defect until it's repaired. The example's cracks have this:

    "clamp": {"days": 2, "speeds": {"severe": 80, "critical": 30}}

`days` is whole, and at least 1. Each speed is for a grade that has one, and lies strictly between that
and the line speed. With those in place, a worse grade still can't allow more than a milder one. A file
of records lists its clamps beside any `runs` and `repairs`:

    {"clamps": [{"id": "C1", "time": "2026-01-01T05:00:00Z", "kind": "crack", "at": 1002}]}

A clamp picks its defects as a repair of that one meter would. It's fitted to each that's open, isn't
overdue and has a clamp speed for its grade, and replaces any earlier clamp there. While it holds, that
speed replaces the defect's own. Other defects' limits still apply, and it changes no match, grade,
deadline or clearing.

- It **lapses** after `days` of 24 hours, or at the defect's deadline if that's sooner. It still holds
  at that last moment. So clamping again never eases an unrepaired defect past its deadline.
- It **fails** if a run raises the defect's grade for any reason, or would if the grades went on past the
  worst. That's when its band, plus one each for clustered, growing and recurring, is higher than after
  every earlier run since it was found, or last returned after clearing.
- It also **fails** if a run finds the defect `growth` or more above its size when this clamp was fitted.
- If the defect is **repaired** while it holds, it no longer lapses. It holds until the defect clears,
  however long that takes, but also fails if the defect is found again.
- One that has lapsed or failed never holds again.

Speeds and roles are as of the report's time, so **a report goes out of date when a clamp lapses,** even
with no new record. `clamps` says when that will be. After the open defects, it lists each repaired
one whose clamp holds, in order of number:

    D2 crack at 3000 m: 30 km/h until 2026-01-02T00:00:00Z, then closed
    D1 crack at 1000 m: 30 km/h until it's measured

In `restrictions` and `work`, the first line under a defect whose clamp holds is one of these, the
second if it's repaired. `history` shows each clamp and each failure, but not a lapse.

    clamped for 30 km/h until 2026-01-02T00:00:00Z
    clamped for 30 km/h until it's measured

A clamp that isn't fitted gets a warning, and the command still exits with 0. There's one if it picks
nothing, or else one for each defect that's `repaired`, `overdue` or of a grade with no clamp speed.

    trackdefects: warning: C1: there was no crack to clamp at 1000 m
    trackdefects: warning: C2: the crack at 1000 m is overdue, so the clamp doesn't count

### Telling close faults apart
A run matches as many of its findings as tolerance allows, and reopens as few cleared defects as it
can. Then it goes by distance, and sizes only settle a tie. With `size_per_meter` it goes by *misfit*
first: the distance in meters, plus the difference from the defect's latest size divided by
`size_per_meter`. For a cleared defect, that's just the distance. Size never makes a new defect.

To choose the number, look at faults that have no close neighbor. Divide how much their sizes usually
change between runs, growth included, by how many meters their positions usually shift. If that's
about 2 in size and 2 m, use 1. A smaller number trusts size more, so a fault that grows quickly may be
taken for a larger neighbor. A larger one trusts position more, so a run that's a meter off may swap
two faults. The command replays every record, so a new number can change past matches and today's
speeds. Compare `history` before and after.

The order in which a run lists its findings numbers the defects, and so orders the reports, but changes
nothing else. Defects on one meter with the same latest size are a tie that the readings can't settle. So
they're lined up **oldest first, and those that one run found by their first size, largest first.** The
findings are lined up against them by position, and then smallest first. If two cracks on one meter read
6 and 8, then 8 and 8, then 8 and 10, it's the 6 that has grown to 10.

**A match is still a judgment, and close faults can still be confused.** That can hide growth, or
invent it. Where defects of one kind have overlapping windows, check them on site.

## The library
It's in src/track, and uses no files and no clock. This program goes in src/:

```stet
import io
import json
import ./track/policy { Policy }
import ./track/replay { Records }
import ./track/restrictions

fn main() {
  policy = json.decode_strict<Policy>(io.read("example/policy.json"))
  records = json.decode_strict<Records>(io.read("example/autumn.json"))
  now = Clock.now()
  register = records.replay(policy, now)

  for restriction in restrictions.current(register, now) {
    Console.print("{restriction.stretch}: {restriction.speed} km/h")
  }
}
```

To add records as they arrive, in order of time, call `register.record_run(run, now)`,
`register.record_clamp(clamp, now)` and `register.record_repair(repair, now)`. Those and `replay` fail
with a `Refusal` for a bad record, such as one that's later than `now`. So take `now` from your clock,
and never from the record.

`register.defects` has the histories, and `defect.clamp_at(now)` a defect's clamp if it holds.

`restrictions.current(register, now)` has the restrictions, and
`restrictions.allowed_speeds(register, now)` the speeds. There the time only decides which clamps hold.
To see the line as it was before the latest record, call `records.drop_after(time)` and replay.
`restrictions.smoothed_speeds(register, now, shortest)` has the speeds that `--shortest` prints.

`register.warnings` has the warnings of clamps and repairs in order, each with its `text()`.
`register.unmatched_repairs` has just each `repair` that counted for nothing, with its `reason`:
`:nothing_in_reach` or `:midway(lower, higher)`.

## What's proved
These hold in the library for every policy and all records, taking Stet's standard library as given.
The rules for grades, repairs and clamps say what recording one run, repair or clamp does. The command,
and which defect a finding goes to, are [only tested](#whats-only-tested).

Speeds and restrictions
- Every meter of the line gets one speed. It's the lowest of the line speed and the speeds of the
  uncleared defects that reach it. A defect's speed is its grade's, or that grade's clamp speed while
  its own clamp holds.
- Until a defect clears, its window is no faster than its largest finding allows. Findings from before
  it last cleared don't count. While its clamp holds, that size allows its grade's clamp speed, if there
  is one.
- The restrictions are just the stretches that are below the line speed, in order, with those speeds.
- A restriction lists each defect that slows it, with whether it sets the speed, its window to measure,
  and its repair and deadline if it's open. It also lists the repair of each other open defect that
  could spoil one of those measurements, and nothing else.

Smoothed speeds
- Every meter of the line still gets one speed, and neighboring stretches differ in speed.
- Each smoothed stretch is made of whole stretches of the unsmoothed speeds, and has the lowest of their
  speeds. So no meter gets faster, and no train passes a defect faster than that defect allows.
- A stretch that wasn't short keeps its speed, and one that's still short has no slower neighbor.
- A stretch that's slower than each of its neighbors keeps its speed and length, if those aren't short.

Findings
- Each finding goes into exactly one defect's history, and stays there. That holds for one run, and
  for all the records of a replay. The histories have no other findings.
- That defect is of its kind and within tolerance. After the run it's open, with that size.
- Two findings of one run are never the same defect.
- Two matches' misfits are compared with no rounding or overflow. Adding up their distances and sizes
  is only tested.

Grades and deadlines
- After a run, an uncleared defect has earned the band of its latest size, and one more grade each
  for growing, clustered and recurring, as far as the worst. It's marked as growing or recurring just
  when its history shows that, and as clustered just when enough uncleared defects are close together.
- One that's new or has returned after clearing gets just that grade, and that grade's days from the
  run. Any other keeps its old grade or deadline where that's stricter.
- Until a defect clears, its grade never falls and its deadline never moves later.

Repairs and clearing
- A repair counts for every uncleared defect of its kind in its stretch, or else for the nearest
  within tolerance, if those are all on one meter. It changes no other. So it never signs off two
  places, unless both are in its stretch.
- Recording a repair adds a warning just when it counts for no defect. The reason is true: nothing was
  in reach, or the nearest were on the two meters that it names, one on each side.
- An accepted run clears a defect exactly when that was repaired earlier, and the run measured its
  kind over its whole window and found none. A repair alone clears nothing.
- A run that skipped any meter of a defect's window doesn't clear it.
- After a replay, each cleared defect has a repair and a later clean run among the records.

Clamps
- No train passes an uncleared defect faster than its grade allows, unless that defect's own clamp
  holds. Even then it's below the line speed, and the defect is repaired or isn't yet overdue.
- A clamp is fitted to just the defects that a repair of its meter would count for, and that are open,
  aren't overdue and have a clamp speed. It lapses after its days or at the deadline, whichever is first.
- Recording a clamp changes no finding, grade, deadline or status. It's warned of just when it picks no
  defect, or one that can't take it.
- A run ends a clamp just when it clears the defect, raises its grade or would if the grades went on past
  the worst, finds that it has gained `growth` or more since the clamp was fitted, or finds it again after
  a repair that the clamp held for.
- A repair stops a clamp from lapsing just when the clamp still holds at the repair's time. No run or
  repair brings back one that has lapsed or failed.

Records
- A record is accepted exactly when its kinds are known, its findings, clamp or repaired stretch are on
  the line, its id is new, it isn't later than the caller's `now`, and no later record is in. One that's
  refused changes nothing.
- A replay accepts its records exactly when they're valid, none is later than `now` and their ids differ.
  It leaves none out, and gives the same register in whatever order they were filed. The order of
  the findings inside a run is only tested.
- Recording, replaying, and working out the speeds and restrictions never panic.

## What's only tested
- **Which defect a finding goes to.** The proofs would allow any that's in tolerance, or a new one
  each time, and then nothing would grow or return. A search of every pairing, on random policies and
  crowded runs, tests that the most findings are matched and the fewest defects reopened, that the
  distance is least for a kind without `size_per_meter`, and that a cleared defect is forgotten after
  `recurrence_days`. It also tests that the match is the very best for up to two findings and two
  defects. In a larger crowd no single trade fits better, by misfit or by size, but a chain of them may.
- **That the order of a run's findings only numbers the defects.** Random histories, some crowded onto
  one meter, are recorded again with their findings shuffled. They have to give the same speeds, grades,
  deadlines, histories and warnings.
- **That doing a restriction's work lifts it.** What's listed is proved, and so is what each repair
  and run does, but not the whole sequence. It's tested with a check run that finds nothing, and with
  one that finds every other open defect. Such a finding can restrict the stretch anew (see NOTES.md).
- **That clamps change no match.** Random histories are recorded with their clamps and without, and
  have to give the same defects. The model also checks each clamp's entries in a history, and the
  number, order and reasons of its warnings.
- **Which neighbor a short stretch joins, and in what order,** and so how far a low speed spreads.
  Random lines are also smoothed one step at a time, and from their other end, and have to give the same
  speeds. A speed has to spread by less than METERS for each faster speed on the line.
- **That a replay records each clamp and repair just as it was filed,** and that a warning is still
  there after later runs.
- The order of records that have the same time, the order of a restriction's jobs, the reason that's
  given for a refusal, and a history's entries for grades, repairs and clean measurements.
- The command: reading the files, its options, the text of the reports and warnings, and its exit codes.
- That it finishes, and its time and memory. A million findings of 50,000 defects take about a second
  and 220 MB in 20 runs, and a few seconds if scattered over 10,000. A million clamps add about a
  second and 280 MB. A million different defects, or 10,000 faults within one tolerance of each other,
  can take 20 seconds.

## What's checked at run time
Whenever a policy is made, it's checked that a worse grade never allows more speed or more days, and
that its bands name its grades and rise with them. The proofs of speeds and deadlines rely on the
first. It's also checked that each clamp speed is between its grade's and the line speed, and that with
those in place a worse grade allows no more. The proofs about clamps rely on both.
