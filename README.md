# Track defects and restrictions

This program tells railway technicians how fast trains may run on each stretch of a line, and what work
would lift each restriction. It's a library, with a small command that drives it.

Each *run* of an inspection train reports its *findings* at slightly different positions. The program
joins them into lasting *defects*, and grades each by its size. It raises the grade of those that
cluster, grow or return. A grade sets a speed and a repair deadline, and the lowest speed governs where
restrictions overlap. A defect only *clears* once it's been repaired, and a later run has measured it clean.

## Running it
`stet build` writes the command to tmp/main. Give it a report's name, a policy, and then files of records
in any order. It saves nothing.

    tmp/main restrictions example/policy.json example/autumn.json example/winter.json --as-of 2026-12-08T00:00:00Z

That prints four restrictions, of which this is the first:

    1145 to 1255 m: 80 km/h
      D1 crack at 1200 m is major (minor by size, growing), and sets this speed
        repair by 2026-12-04T02:00:00Z (overdue)
        measure 1195 to 1205 m clean
      D4 twist at 1280 m is minor, and has a milder limit here
        repair by 2027-02-05T02:00:00Z
        measure 1270 to 1290 m clean

`--as-of` shows the line as it was at that time. Leave it out to see the line as it is now.

| Report | What it prints |
|-|-|
| `speeds` | The speed on every stretch of the line. `--shortest METERS` [smooths them for signs](#speeds-for-signs) |
| `restrictions` | Each stretch that's below the line speed, and the work that would restore it |
| `work` | Every defect that hasn't cleared, in order of deadline |
| `history` | Every defect's findings, grades, clamps, repairs and clean measurements |
| `clamps` | Each defect whose [clamp](#clamps) holds, and until when |

The command exits with 1 if it refuses the input, 2 for a wrong argument or a file that can't be read,
and 3 if output was lost. A warning goes to standard error, and it still exits with 0.

A file of records is JSON. This one has a run, and a repair of the crack that the run found:

```json
{
  "runs": [{
    "id": "R1", "time": "2026-10-05T02:00:00Z",
    "measures": ["crack", "twist"], "covered": [{"from": 0, "to": 20000}],
    "findings": [{"kind": "crack", "at": 15000, "size": 11}]
  }],
  "repairs": [
    {"id": "W1", "time": "2026-10-12T04:30:00Z", "kind": "crack", "stretch": {"from": 14990, "to": 15010}}
  ]
}
```

A run has the time that it began, the kinds of fault that it `measures` and the stretches that it
`covered`. A repair has the time that it ended. Every record needs an id of its own. Positions are whole
meters, and a stretch includes both ends. The [policy](#the-policy) holds the tolerances, grades and speeds
that the technicians decide. Those in example/ are made up, and aren't from any railway's standard.

## What's proved
The compiler proves these of the library, for every policy and all records, taking Stet's standard library
as given. Those on grades, repairs and clamps say what recording one run, repair or clamp does. A rule can
be proved and still meet a misleading reading, so see also the [limits](#limits).

- **Every meter of the line gets one speed,** the lowest of the line speed and those of the uncleared defects
  that reach it. A defect's speed is its grade's, or that grade's clamp speed while its own clamp holds.
- **Until a defect clears, its window is no faster than its largest finding allows,** of those since it last
  cleared. While its clamp holds, that size allows its grade's clamp speed, if there is one.
- **The restrictions are just the stretches below the line speed,** in order, with those speeds. Each lists
  every defect that slows it, with whether it sets the speed, its window to measure, and its repair and
  deadline if it's open. It also lists the repair of each other open defect that could spoil one of those
  measurements, and nothing else.
- **Each finding goes into exactly one defect's history,** and stays there through a whole replay. The
  histories have no others. That defect is of its kind and within tolerance, and after the run it's open,
  with that size. Two findings of one run are never the same defect.
- **After a run, an uncleared defect has earned the band of its latest size,** and one more grade each for
  growing, clustered and recurring, as far as the worst. It's marked as growing or recurring just when its
  history shows that, and as clustered just when enough uncleared defects are close together.
- **Until a defect clears, its grade never falls and its deadline never moves later.** One that's new or has
  returned after clearing gets just the grade that it earned, and that grade's days from the run. Any other
  keeps its old grade or deadline where that's stricter.
- **A repair counts for every uncleared defect of its kind in its stretch,** or else for the nearest within
  tolerance, if those are all on one meter. It changes no other, so it never signs off two places unless
  both are in its stretch. It's warned of just when it counts for none, and the reason that's given is true.
- **An accepted run clears a defect exactly when that was repaired earlier,** and the run measured its kind
  over every meter of its window and found none. A repair alone clears nothing. After a replay, each cleared
  defect has a repair and a later clean run among the records.
- **No train passes an uncleared defect faster than its grade allows,** unless that defect's own clamp holds.
  Even then it's below the line speed, and the defect is repaired or isn't yet overdue.
- **[The rules for clamps](#clamps) hold on which defects get one, and when it lapses, fails or outlasts a
  repair.** No run or repair brings one back. Recording a clamp changes no finding, grade, deadline or status,
  and it's warned of just when it picks no defect, or one that can't take it.
- **Smoothing makes no meter faster.** Every meter still gets one speed, and neighboring stretches differ.
  Each is made of whole unsmoothed stretches, and has the lowest of their speeds. A stretch that wasn't short
  keeps its speed, and one that's still short has no slower neighbor. One that's slower than each of its
  neighbors keeps its speed and length, if those aren't short.
- **A record is accepted exactly when it's valid, new and in order.** That means that its kinds are known, its
  findings, clamp or repaired stretch are on the line, its id is new, it isn't later than the caller's `now`,
  and no later record is in. One that's refused changes nothing.
- **A replay gives the same register in whatever order its records were filed,** and leaves none out. It
  accepts them exactly when their kinds and places are valid, none is later than `now` and their ids differ.
- **Recording, replaying, and working out the speeds and restrictions never panic.**

The proofs of speeds, deadlines and clamps rely on checks that are made at run time, whenever a policy is
made. A worse grade may never allow more speed or more days, even with the clamp speeds in place. Each clamp
speed has to be between its grade's and the line speed, and bands have to name grades and rise with them.

## What's only tested
- **Which defect a finding goes to is only tested.** The proofs would allow any that's in tolerance, or a
  new one each time, and then nothing would grow or return. A search of every pairing, on random policies
  and crowded runs, checks the [rules for a match](#matching-findings-to-defects), and that a cleared defect
  is forgotten after `recurrence_days`. Comparing two matches' misfits is proved not to round or overflow.
- **So is the order of a run's findings.** Random histories, some crowded onto one meter, have to give the
  same speeds, grades, deadlines, histories and warnings with their findings shuffled.
- **Doing a restriction's work is tested to lift it,** with a check run that finds nothing, and with one
  that finds every other open defect. The list and each step are proved, but not the whole sequence.
- **Clamps are tested to change no match,** by recording random histories with them and without. A slow
  model also checks each clamp's entries in a history, and the number, order and reasons of its warnings.
- **Which neighbor a short stretch joins is only tested.** Random lines have to give the same speeds when
  they're smoothed a step at a time, or from their other end. A speed has to spread by less than METERS
  for each faster speed on the line.
- Only tests show that a replay records each clamp and repair just as it was filed, and that a warning
  outlasts later runs. The same goes for the order of records that have the same time, the order of a
  restriction's jobs, a refusal's reason, and a history's entries for grades, repairs and clean measurements.
- **The whole command is only tested,** including how it reads files and options, its text and its exit
  codes. So are the program's time and memory, and that it finishes.

## The library
The library is in src/track, and uses no files and no clock. This program goes in src/:

```stet
import io
import json
import ./track/policy { Policy }
import ./track/replay { Records }
import ./track/restrictions

fn main() {
  policy = json.decode_strict<Policy>(io.read("example/policy.json"))
  records = json.decode_strict<Records>(io.read("example/autumn.json"))
  now = Clock.now()
  register = records.replay(policy, now)

  for restriction in restrictions.current(register, now) {
    Console.print("{restriction.stretch}: {restriction.speed} km/h")
  }
}
```

To add records as they arrive, in order of time, call `register.record_run(run, now)`,
`register.record_clamp(clamp, now)` and `register.record_repair(repair, now)`. Those and `replay` fail
with a `Refusal` for a bad record, such as one that's later than `now`. So take `now` from your clock,
and never from the record.

- `register.defects` has the histories, and `defect.clamp_at(now)` returns a defect's clamp if it holds.
- `restrictions.current(register, now)` returns the restrictions, and
  `restrictions.allowed_speeds(register, now)` the speeds. There the time only decides which clamps hold.
  To see the line as it was before the latest record, call `records.drop_after(time)` and replay.
- `restrictions.smoothed_speeds(register, now, shortest)` returns the speeds that `--shortest` prints.
- `register.warnings` has the warnings of clamps and repairs in order, each with its `text()`.
- `register.unmatched_repairs` has just each `repair` that counted for nothing, with its `reason`:
  `:nothing_in_reach` or `:midway(lower, higher)`.

## The finer rules
NOTES.md has the rules that must always hold, and a few details that aren't here.

### The policy
| In the policy | Meaning |
|-|-|
| `line`, `line_speed` | The line's two ends, and its speed in km/h |
| `grades` | Mildest first. Each has its `repair_days`, and may have a `speed`. 0 closes the line |
| a kind's `tolerance` | How far a finding may be from where its defect was first reported. That much on each side is the defect's *window* |
| a kind's `bands` | The smallest size that earns each grade. Sizes have up to three decimals |
| a kind's `growth` | A defect that's this much above its smallest size is *growing* |
| a kind's `size_per_meter` | Optional. In a match, a difference of this much in size counts like one meter of distance. It's above 0, with up to three decimals |
| a kind's `clamp` | Optional. How many `days` a clamp holds, and the `speeds` that it allows over a defect until its repair |
| `cluster` | `count` defects `within` so many meters are *clustered* |
| `recurrence_days` | A defect that's found after its repair, or up to this long after it cleared, is *recurring* |
| `margin` | How far a restriction reaches beyond the window, on each side |

Growing, clustered and recurring each add one grade to the band of the latest size. A repaired defect
keeps its restriction until a later run covers its whole window, and finds none of its kind there.

### Matching findings to defects
A run matches as many of its findings as tolerance allows, and reopens as few cleared defects as it
can. Then it takes the least total distance, and sizes only settle a tie. With `size_per_meter` it seeks
the least total *misfit* first: the distance in meters, plus the difference from the defect's latest size
divided by `size_per_meter`. For a cleared defect, that's just the distance. Size never makes a new defect.

To choose that number, look at faults that have no close neighbor. Divide how much their sizes usually
change between runs, growth included, by how many meters their positions usually shift. If that's
about 2 in size and 2 m, use 1. A smaller number trusts size more, so a fault that grows quickly may be
taken for a larger neighbor. A larger one trusts position more, so a run that's a meter off may swap
two faults. The command replays every record, so a new number can change past matches and today's
speeds. Compare `history` before and after.

The order in which a run lists its findings numbers the defects, and so orders the reports, but changes
nothing else. Defects on one meter with the same latest size are a tie that the readings can't settle. So
they're lined up **oldest first, and those that one run found by their first size, largest first.** The
findings are lined up against them by position, and then smallest first. If two cracks on one meter read
6 and 8, then 8 and 8, then 8 and 10, it's the 6 that has grown to 10.

### Repairs, and the order of records
A repair counts for each uncleared defect of its kind in its stretch, or else for the nearest within
tolerance. If there's none, or the nearest are equally near on its two sides, it counts for nothing, and
the command warns. To settle it, correct the repair's stretch.

    trackdefects: warning: W2: the crack at 1000 m is as near as the one at 1008 m, so it counts for neither

Records take effect in order of time. At the same time, runs come first, then clamps, then repairs,
each in order of id, compared as text, so R10 is before R9.

### Clamps
A clamp lets trains pass slowly over a defect until it's repaired. The example's cracks have this:

    "clamp": {"days": 2, "speeds": {"severe": 80, "critical": 30}}

`days` is whole, and at least 1. Each speed is for a grade that has one, and lies strictly between that
and the line speed. With those in place, a worse grade still can't allow more than a milder one. A file
of records lists its clamps beside any `runs` and `repairs`:

    {"clamps": [{"id": "C1", "time": "2026-01-01T05:00:00Z", "kind": "crack", "at": 1002}]}

A clamp picks its defects as a repair of that one meter would. It's fitted to each that's open, isn't
overdue and has a clamp speed for its grade, and replaces any earlier clamp there. While it holds, that
speed replaces the defect's own. Other defects' limits still apply, and it changes no match, grade,
deadline or clearing.

- It **lapses** after `days` of 24 hours, or at the defect's deadline if that's sooner. It still holds
  at that last moment. So clamping again never eases an unrepaired defect past its deadline.
- It **fails** if a run raises the defect's grade for any reason, or would if the grades went on past the
  worst. That's when its band, plus one each for clustered, growing and recurring, is higher than after
  every earlier run since it was found, or last returned after clearing.
- It also **fails** if a run finds the defect `growth` or more above its size when this clamp was fitted.
- If the defect is **repaired** while it holds, it no longer lapses. It holds until the defect clears,
  however long that takes, but also fails if the defect is found again.
- One that has lapsed or failed never holds again.

`clamps` lists the open defects soonest to lapse first, each with its own speed after that. Then it lists
each repaired one whose clamp holds, in order of number:

    D2 crack at 3000 m: 30 km/h until 2026-01-02T00:00:00Z, then closed
    D1 crack at 1000 m: 30 km/h until it's measured

In `restrictions` and `work`, the first line under a defect whose clamp holds is one of these, the
second if it's repaired. `history` shows each clamp and each failure, but not a lapse.

    clamped for 30 km/h until 2026-01-02T00:00:00Z
    clamped for 30 km/h until it's measured

A clamp that isn't fitted gets a warning. There's one if it picks nothing, or else one for each defect
that's `repaired`, `overdue` or of a grade with no clamp speed.

    trackdefects: warning: C1: there was no crack to clamp at 1000 m
    trackdefects: warning: C2: the crack at 1000 m is overdue, so the clamp doesn't count

### Speeds for signs
`speeds` can have stretches that are too short to sign. `--shortest METERS` smooths them, starting from
the speeds at the report's time, clamps included:

1. A stretch is *short* if it has fewer than METERS meters, counting both ends.
2. Of the short stretches that have a slower neighbor, take the fastest, and the first along the line
   among equals. It gets the speed of the slower of its two neighbors, or of its only one at an end of
   the line. Closed counts as 0 km/h.
3. Neighbors that now have the same speed are joined.
4. That repeats with the new lengths, until no short stretch has a slower neighbor.

With the example's policy, severe cracks at 1000 m and 1115 m leave 4 m at 160 km/h between two stretches
at 30 km/h. With `--shortest 100`, all of 945 to 1170 m is at 30 km/h.

METERS is a whole number, and at least 1. Any other value is a wrong argument, and so is the option with
any other report. So `restrictions` still gives the stretches as they are before smoothing.

## Limits
Each of these can make a speed wrong, or a report misleading, with no warning. The numbers are for cracks
under the example's policy.

- **Close faults can be confused,** which can hide growth or invent it. A match is the very best for up to
  two findings and two defects. In a larger crowd no single trade fits better, by misfit or by size, but a
  chain of them may. Where defects of one kind have overlapping windows, check them on site.
- **A finding just outside a defect's window is a new defect,** which can hide growth or a failed repair.
  If a crack at 1000 m is repaired, and the next run finds one at 1006 m, the first clears and the second
  isn't recurring.
- **One low reading can make the next look like growth.** A crack that reads 25, 22 and 25 is growing, and
  closes the line, though it has never been above its first size.
- **The run that checks a restriction's work can restrict the stretch anew,** even if nothing has changed on
  the track. If it reports an open defect so that it fits its neighbor better, the neighbor seems to have
  grown or returned.
- **A record that's misdated into the past is accepted, and can hide a closure.** If a run finds a critical
  crack, but is dated before an earlier repair and clean run there, those clear it.
- **The ids of two runs with the same time can change a speed.** Say that only one finds a repaired defect.
  If the clean one is first, the defect clears and returns, so its grade starts again, and may be lower
  than if it had never cleared. Give each run its true time.
- **All of a run's findings count from when it began.** So file a run as two if a repair ended while it
  was under way, the second beginning after that repair. Otherwise a finding that shows that the repair
  failed counts as before it.
- **A repair goes by where defects were first reported,** and not by their later findings. So record it at
  the position that `work` prints, or it may count for a neighbor.
- **A report goes out of date when a clamp lapses,** even with no new record, since its speeds and roles
  are as of its own time. `clamps` says when that will be.
- **Smoothing can leave a stretch short,** since it raises no speed. A lone critical crack closes 111 m, and
  just those stay closed with `--shortest 200`.

A policy is for one track with one line speed. For several, keep a policy and records for each.

A million findings of 50,000 defects take about a second and 220 MB in 20 runs, and a few seconds if
they're scattered over 10,000. A million clamps add about a second and 280 MB. A million different defects,
or 10,000 faults within one tolerance of each other, can take 20 seconds.
