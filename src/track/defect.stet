// One lasting defect, and all that can happen to it.
import ./fitting { Fitting }
import ./grading { Assessment, Level, has_grown }
import ./policy { Kind, Name, Policy, Rank, Reading }
import ./records { Clamp, Finding, Repair, Run }
import ./stretch { Distance, Meter, Stretch }
import ./survey { Survey, measured_clean }
import ./warning { Obstacle }
import ./worksite { Worksite }

pub type Status =
  | open
  | repaired(Moment)  // It still restricts the line, until a run measures it clean.
  | cleared(Moment)

pub data Entry { time: Moment, record: Name, event: Event }

pub type Event =
  | found(index: Size, at: Meter, size: Reading)  // The index is among that run's findings.
  | graded(grade: Rank, why: Assessment)
  | clamped(until: Moment)
  | clamp_failed
  | repaired
  | cleared

pub type Defect {
  pub readonly kind: Name,
  // Where it was first reported. Following later reports would let it creep along the line.
  pub readonly at: Meter,
  // The part of the line that's within tolerance. The fault could be anywhere in it.
  pub readonly window: Stretch,
  // How many defects earlier runs had found, and its first reading. These only settle a tied match,
  // in register/lineup.stet.
  pub readonly older_count: Size,
  pub readonly first_size: Reading,
  pub readonly status: Status = :open,
  // The highest that any run has assessed it at, since it last cleared. That gives its `grade`. A
  // rise fails a clamp, even where there's no worse grade to rise to.
  pub readonly peak_level: Level = 0,
  pub readonly due: Moment,
  pub readonly size: Reading,  // The latest reading.
  smallest_size: Reading,      // Since it last cleared.
  // Whether it's ever been found after a repair.
  has_returned: Bool = false,
  // As of the latest run. The grade may be higher than this earns, since a grade doesn't fall.
  pub readonly assessment: Assessment = Assessment {},
  // It may have lapsed, so ask `clamp_at`. One that has failed is gone.
  pub readonly clamp: Fitting? = none,
  pub readonly history: List<Entry> = [],
}
  // Each of its findings is within tolerance.
  claim every entry in @history {
    if entry.event is :found(_, at, _) { @window.has(at) }
  }
  // What it's graded by is what its history says.
  claim if @is_cleared() {
    readings_in(@history).size == 0
  } else {
    has_ends(readings_in(@history), @size, @smallest_size)
  }
  claim @has_returned == shows_return(@history)
  claim if @is_cleared() { @clamp is none }
  claim if @status is :open {
    shows_repair(@history) == @has_returned
  } else {
    shows_repair(@history)
  }

// The sizes that have been found since it last cleared, in order.
pub spec fn readings_in(history: [Entry]) -> [Reading] {
  last = history.last() else return []
  earlier = readings_in(history[..history.size - 1])
  match last.event {
    :found(_, _, size) => earlier + [size]
    :cleared => []
    :graded(_, _) | :clamped(_) | :clamp_failed | :repaired => earlier
  }
}

spec fn has_ends(readings: [Reading], latest: Reading, smallest: Reading) -> Bool {
  readings.size > 0
    and readings[readings.size - 1] == latest
    and readings.has(smallest)
    and every size in readings { smallest <= size }
}

spec fn shows_repair(history: [Entry]) -> Bool { history.any(entry => entry.event is :repaired) }

// It was found at some time after a repair.
pub spec fn shows_return(history: [Entry]) -> Bool {
  last = history.last() else return false
  earlier = history[..history.size - 1]
  shows_return(earlier) or (last.event is :found(_, _, _) and shows_repair(earlier))
}

// The entry is of one of the run's first `count` findings, just as it was reported.
pub spec fn Entry.is_among(self, run: Run, count: Int) -> Bool {
  @event is :found(index, at, size)
    and @record == run.id
    and @time == run.time
    and index < min(count, run.findings.size)
    and at == run.findings[index].at
    and size == run.findings[index].size
}

// Returns what a defect's history says of one of a run's findings.
pub fn entry_for(run: Run, index: Size) -> Entry {
  require index < run.findings.size
  claim result.is_among(run, index + 1) and not result.is_among(run, index)

  finding = run.findings[index]
  Entry { time: run.time, record: run.id, event: :found(index, finding.at, finding.size) }
}

internal fn Defect.new(policy: Policy, run: Run, index: Size, older_count: Size) -> Defect {
  require index < run.findings.size
  proved require policy.kinds.has(run.findings[index].kind), policy.line.has(run.findings[index].at)
  claim never panics
  claim result.has_true_window(policy) and result.is_open_with(run, index)
  claim result.clamp is none

  finding = run.findings[index]
  Defect {
    kind: finding.kind,
    at: finding.at,
    window: policy.window(finding.kind, finding.at),
    older_count,
    first_size: finding.size,
    due: policy.deadline(0, run.time),
    size: finding.size,
    smallest_size: finding.size,
    history: [entry_for(run, index)],
  }
}

pub fn Defect.grade(self, policy: Policy) -> Rank {
  // It's the peak level, as far as the worst grade.
  claim result
    == if @peak_level < policy.grades.size { @peak_level } else { policy.grades.size - 1 }

  min(@peak_level, policy.grades.size - 1)
}

pub fn Defect.is_cleared(self) -> Bool {
  claim result == (@status is not :open | :repaired(_))

  @status is :cleared(_)
}

pub spec fn Defect.times_found(self, finding: Entry) -> Int {
  if finding.event is :found(_, _, _) { @history.count(entry => entry == finding) } else { 0 }
}

pub spec fn Defect.finding_count(self) -> Int {
  @history.count(entry => entry.event is :found(_, _, _))
}

// Its window is just the part of the line that's within its kind's tolerance.
pub spec fn Defect.has_true_window(self, policy: Policy) -> Bool {
  policy.kinds.get(@kind) is some(kind)
    and @window.from == max(policy.line.from, @at - kind.tolerance)
    and @window.to == min(policy.line.to, @at + kind.tolerance)
}

// It's the same defect as `earlier`, with all of its history. Unless that had cleared, nothing
// about it has been eased.
pub spec fn Defect.continues(self, earlier: Defect) -> Bool {
  @kind == earlier.kind
    and @at == earlier.at
    and @window == earlier.window
    and earlier.history.is_prefix_of(@history)
    and (earlier.is_cleared() or (@peak_level >= earlier.peak_level and @due <= earlier.due))
}

// Its band, and whether it's growing or recurring, are true of its history.
pub spec fn Defect.is_assessed(self, policy: Policy) -> Bool {
  policy.is_band(@assessment.band, @kind, @size)
    and policy.kinds.get(@kind) is some(kind)
    and @assessment.is_growing == readings_in(@history).any(size => @size - size >= kind.growth)
    and @assessment.is_recurring == shows_return(@history)
}

// It has the same grade and deadline as `earlier`, and for the same reasons.
pub spec fn Defect.is_graded_as(self, earlier: Defect) -> Bool {
  @peak_level == earlier.peak_level
    and @due == earlier.due
    and @assessment == earlier.assessment
    and readings_in(@history) == readings_in(earlier.history)
    and @size == earlier.size
    and @has_returned == earlier.has_returned
}

// Its grade is as bad as any that this size calls for.
pub spec fn Defect.answers(self, size: Reading, policy: Policy) -> Bool {
  every rank in @grade(policy) + 1..policy.grades.size { not policy.calls_for(rank, @kind, size) }
}

// It's due no later than its grade's repair days after this time.
pub spec fn Defect.is_due_in_time(self, policy: Policy, since: Moment) -> Bool {
  @due <= policy.due_after(@grade(policy), since)
}

// A run at this time has left it with the higher of its old level and the one that it now earns,
// and the earlier of their deadlines.
pub spec fn Defect.is_raised_from(self, was: Defect, policy: Policy, time: Moment) -> Bool {
  @peak_level == max(was.peak_level, @assessment.earns_level())
    and @due == min(was.due, policy.due_after(@assessment.earns(policy), time))
}

pub fn Defect.could_be(self, finding: Finding) -> Bool {
  finding.kind == @kind and @window.has(finding.at)
}

// It's open, and this finding of the run is its latest, of its kind and within its window.
pub spec fn Defect.is_open_with(self, run: Run, index: Size) -> Bool {
  index < run.findings.size
    and @status is :open
    and @could_be(run.findings[index])
    and @size == run.findings[index].size
    and @history.has(entry_for(run, index))
}

// Once it's been clear for long enough, a fault in the same place is a new defect.
internal fn Defect.may_be_found(self, policy: Policy, time: Moment) -> Bool {
  :cleared(since) = @status else return true
  time <= since + 24h * policy.recurrence_days
}

internal fn Defect.add_finding(edit self, policy: Policy, run: Run, index: Size) {
  require index < run.findings.size, @could_be(run.findings[index])
  claim @history == old @history + [entry_for(run, index)]
  claim @is_open_with(run, index) and @clamp == old @clamp
  claim readings_in(@history) == readings_in(old @history) + [run.findings[index].size]

  size = run.findings[index].size
  if @is_cleared() {
    // Its grade, its deadline and its growth start again.
    @peak_level = 0
    @due = policy.deadline(0, run.time)
    @smallest_size = size
  }

  if @status is not :open { @has_returned = true }
  @status = :open
  @size = size
  @smallest_size = min(@smallest_size, size)
  @history.push(entry_for(run, index))
}

internal fn Defect.is_in_reach_of(self, site: Worksite, tolerance: Distance) -> Bool {
  claim result
    == (@kind == site.kind
      and @status is not :cleared(_)
      and site.stretch.from - tolerance <= @at <= site.stretch.to + tolerance)

  site.stretch.distance_to(@at) <= tolerance and @kind == site.kind and not @is_cleared()
}

// Returns its clamp, if that holds at this time.
pub fn Defect.clamp_at(self, time: Moment) -> Fitting? {
  fitting = try @clamp
  if fitting.holds(time) { fitting } else { none }
}

// It's grown too much since this clamp was fitted, or been found after the repair that kept it on.
pub spec fn Defect.has_outgrown(self, fitting: Fitting, policy: Policy) -> Bool {
  (policy.kinds.get(@kind) is some(kind) and @size - fitting.size >= kind.growth)
    or (fitting.until is none and @status is :open)
}

// Any clamp has its grade's clamp speed, isn't outgrown, and if it lapses does so by the deadline.
pub spec fn Defect.has_sound_clamp(self, policy: Policy) -> Bool {
  fitting = @clamp else return true
  policy.clamp_allows(@kind, @grade(policy)) == fitting.speed
    and not @has_outgrown(fitting, policy)
    and (fitting.until else @due) <= @due
}

// A run has left it the clamp that it had, unless it's now cleared or outgrown that, or would have
// been raised if the grades went on past the worst.
pub spec fn Defect.has_clamp_left_from(self, was: Defect, policy: Policy) -> Bool {
  fitting = was.clamp else return @clamp is none
  if @is_cleared() or @peak_level > was.peak_level or @has_outgrown(fitting, policy) {
    @clamp is none
  } else {
    @clamp == fitting and @due == was.due
  }
}

// It's open, isn't overdue, and has a clamp speed for its grade.
pub spec fn Defect.can_take(self, clamp: Clamp, policy: Policy) -> Bool {
  @status is :open and clamp.time <= @due and policy.clamp_allows(@kind, @grade(policy)) is not none
}

// It has this clamp, for the clamp's days or until its deadline, and is otherwise as it was.
pub spec fn Defect.is_clamped(self, was: Defect, clamp: Clamp, policy: Policy) -> Bool {
  opaque

  @clamp is some(fitting)
    and policy.kinds.get(@kind) is some(kind)
    and kind.clamp is some(rule)
    and fitting.since == clamp.time
    and fitting.until == some(min(clamp.time + 24h * rule.days, @due))
    and policy.clamp_allows(@kind, @grade(policy)) == fitting.speed
    and fitting.size == @size
    and @status == was.status
    and @is_graded_as(was)
    and @continues(was)
    and every entry: Entry { @times_found(entry) == was.times_found(entry) }
}

// Replaces any earlier clamp with this one, or else returns why it can't be fitted.
internal fn Defect.fit(edit self, clamp: Clamp, policy: Policy) -> Obstacle? {
  require not @is_cleared()
  proved require policy.kinds.has(@kind)
  claim never panics
  claim (result is none) == (old self).can_take(clamp, policy)
  claim if result is none { @is_clamped(old self, clamp, policy) } else { self == old self }

  if @status is :repaired(_) { return :repaired }
  if clamp.time > @due { return :overdue }

  grade = policy.grades[@grade(policy)].name
  rule = policy.kind(@kind).clamp else return :grade(grade)
  speed = rule.speeds.get(grade) else return :grade(grade)

  until = min(clamp.time + 24h * rule.days, @due)
  @clamp = Fitting { since: clamp.time, until, speed, size: @size }
  @history.push(Entry { time: clamp.time, record: clamp.id, event: :clamped(until) })
  none
}

// It's waiting for a clean measurement after this repair, and a clamp that held no longer lapses.
// It's otherwise as it was.
pub spec fn Defect.is_mended(self, was: Defect, repair: Repair) -> Bool {
  opaque

  @status == :repaired(repair.time)
    and @clamp
      == (was.clamp_at(repair.time).map(held => Fitting { ..held, until: none }) else was.clamp)
    and @is_graded_as(was)
    and @continues(was)
    and every entry: Entry { @times_found(entry) == was.times_found(entry) }
}

internal fn Defect.add_repair(edit self, repair: Repair) {
  require not @is_cleared()
  claim @is_mended(old self, repair)

  @status = :repaired(repair.time)
  if edit @clamp is some(fitting) and fitting.holds(repair.time) { fitting.until = none }
  @history.push(Entry { time: repair.time, record: repair.id, event: :repaired })
}

// It was repaired before the run began, and the run measured all of its window clean.
pub spec fn Defect.is_cleared_by(self, run: Run) -> Bool {
  @status is :repaired(time) and time < run.time and measured_clean(run, @kind, @window)
}

internal fn Defect.is_clean_in(self, survey: Survey) -> Bool {
  claim result == @is_cleared_by(survey.run)

  @status is :repaired(time) and time < survey.run.time and survey.is_clean(@kind, @window)
}

// This run has cleared it, and it's otherwise as it was.
pub spec fn Defect.is_cleared_from(self, was: Defect, run: Run) -> Bool {
  opaque

  @status == :cleared(run.time)
    and @peak_level == was.peak_level
    and @due == was.due
    and @continues(was)
    and @finding_count() == was.finding_count()
    and every entry: Entry { @times_found(entry) == was.times_found(entry) }
}

internal fn Defect.clear(edit self, run: Run) {
  proved require @is_cleared_by(run)
  claim @is_cleared_from(old self, run)

  @status = :cleared(run.time)
  @clamp = none
  @history.push(Entry { time: run.time, record: run.id, event: :cleared })
}

// It's been assessed and graded at this time, and is otherwise as it was.
pub spec fn Defect.is_regraded(self, was: Defect, policy: Policy, time: Moment) -> Bool {
  opaque

  @is_assessed(policy)
    and @is_raised_from(was, policy, time)
    and @is_due_in_time(policy, time)
    and @has_clamp_left_from(was, policy)
    and @continues(was)
    and @status == was.status
    and @size == was.size
    and @keeps_findings(was)
}

spec fn Defect.keeps_findings(self, was: Defect) -> Bool {
  readings_in(@history) == readings_in(was.history)
    and @finding_count() == was.finding_count()
    and every entry: Entry { @times_found(entry) == was.times_found(entry) }
}

// Its assessment is true, its grade is as bad as that earns, and it hasn't outgrown its clamp.
pub spec fn Defect.is_up_to_date(self, policy: Policy) -> Bool {
  @is_assessed(policy) and @peak_level >= @assessment.earns_level() and @has_sound_clamp(policy)
}

pub proof fn needs_no_regrading(defect: Defect, policy: Policy, time: Moment) {
  require defect.is_up_to_date(policy), defect.is_due_in_time(policy, time)
  claim defect.is_regraded(defect, policy, time)
}

// Brings its assessment, its grade and its clamp up to date after a run.
internal fn Defect.regrade(edit self, policy: Policy, run: Run, is_clustered: Bool) {
  require not @is_cleared()
  proved require @has_true_window(policy), @is_due_in_time(policy, run.time)
  claim never panics
  claim @is_regraded(old self, policy, run.time) and @assessment.is_clustered == is_clustered

  kind = policy.kind(@kind)
  @assessment = @assess(policy, kind, is_clustered)
  has_risen = @assessment.level() > @peak_level
  if has_risen { @raise(policy, run) }
  if has_risen or @overloads_clamp(kind) { @end_clamp(run) }
}

fn Defect.assess(self, policy: Policy, kind: Kind, is_clustered: Bool) -> Assessment {
  Assessment {
    band: policy.band(kind, @size),
    is_clustered,
    // Comparing with the smallest reading, and not the last one, catches a fault that grows slowly.
    is_growing: has_grown(kind, @smallest_size, @size),
    is_recurring: @has_returned,
  }
}

// Raises it to its assessment's level. Past the worst grade, that changes no grade or deadline.
fn Defect.raise(edit self, policy: Policy, run: Run) {
  claim @keeps_findings(old self)

  earned = @assessment.grade(policy)
  if earned > @grade(policy) {
    @due = min(@due, policy.deadline(earned, run.time))
    @history.push(Entry { time: run.time, record: run.id, event: :graded(earned, @assessment) })
  }

  @peak_level = @assessment.level()
}

// It has grown since its clamp was fitted, or been found after the repair that kept that on.
fn Defect.overloads_clamp(self, kind: Kind) -> Bool {
  fitting = @clamp else return false
  has_grown(kind, fitting.size, @size) or (fitting.until is none and @status is :open)
}

fn Defect.end_clamp(edit self, run: Run) {
  claim @keeps_findings(old self)

  // One that had already lapsed doesn't fail.
  if @clamp_at(run.time) is not none {
    @history.push(Entry { time: run.time, record: run.id, event: :clamp_failed })
  }

  @clamp = none
}
