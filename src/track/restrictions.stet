// The speeds that a register's defects allow, and the work that would lift each restriction.
part proofs/restrictions

import ./defect { Defect, readings_in }
import ./policy { Policy, Reading, Speed, clamp_is_between, worse_is_clamped_no_faster }
import ./register { Register }
import ./speeds { Limit }
import ./stretch { Length, Meter, Stretch }

// A stretch with one speed, which is below the line speed. Once all of its jobs are done, it's back
// at the line speed, unless the run that measured it has raised another defect's grade.
pub data Restriction { stretch: Stretch, speed: Speed, jobs: List<Job> }

pub data Job {
  defect: Size,  // An index among the register's defects.
  role: Role,
  tasks: List<Task>,
}

pub type Role =
  | governs    // It sets the restriction's speed.
  | underlies  // It has a milder limit here, which would remain.
  | masks      // Its findings could fall in another job's window, and spoil the measurement.

pub type Task = repair(at: Meter, due: Moment) | measure(Stretch)

// Its grade's clamp speed while its clamp holds, and otherwise its grade's own.
spec fn allows(defect: Defect, policy: Policy, now: Moment) -> Speed? {
  opaque

  if defect.clamp is some(fitting) and fitting.holds(now) {
    policy.clamp_allows(defect.kind, defect.grade(policy))
  } else {
    policy.grades.get(defect.grade(policy))?.speed
  }
}

// The defect hasn't cleared, it allows this speed, and the meter is within the margin of it.
spec fn imposes(defect: Defect, policy: Policy, now: Moment, meter: Int, speed: Int) -> Bool {
  defect.status is not :cleared(_)
    and allows(defect, policy, now) is some(limit)
    and limit == speed
    and defect.window.from - policy.margin <= meter <= defect.window.to + policy.margin
}

fn limit_for(defect: Defect, policy: Policy, now: Moment) -> Limit? {
  proved require defect.has_sound_clamp(policy), defect.has_true_window(policy)
  claim never panics
  claim (result is none) == (defect.is_cleared() or allows(defect, policy, now) is none)
  claim if result is some(limit) { is_limit_of(limit, defect, policy, now) }

  if defect.is_cleared() { return none }

  speed = try (defect.clamp_at(now)?.speed else policy.grades[defect.grade(policy)].speed)
  Limit { stretch: policy.line.around(defect.window, policy.margin), speed }
}

// Returns the speed that's allowed on every part of the line, in order. The time only decides which
// clamps hold, so it doesn't take back a later record.
pub fn allowed_speeds(register: Register, now: Moment) -> List<Limit> {
  claim speeds.divides(result, register.policy.line.from, register.policy.line.to)

  // No train is let over a defect faster than its grade allows, or its clamp while that holds.
  claim every section in result {
    every defect in register.defects {
      every meter: Int, speed: Int {
        if section.stretch.has(meter) and imposes(defect, register.policy, now, meter, speed) {
          section.speed <= speed
        }
      }
    }
  }

  // No train is slowed without a defect that calls for just that speed.
  claim every section in result {
    section.speed <= register.policy.line_speed
      and every meter in section.stretch.from..=section.stretch.to {
        section.speed == register.policy.line_speed or any defect in register.defects {
          imposes(defect, register.policy, now, meter, section.speed)
        }
      }
  }

  policy = register.policy
  limits = register.defects.filter_map(defect => limit_for(defect, policy, now))

  // The limits are just those of the defects, so the lowest limit is the lowest that any imposes.
  prove every limit in limits {
    any defect in register.defects { is_limit_of(limit, defect, policy, now) }
  }

  prove every defect in register.defects {
    defect.is_cleared()
      or allows(defect, policy, now) is none
      or any limit in limits { is_limit_of(limit, defect, policy, now) }
  }

  sections = speeds.profile(policy.line, policy.line_speed, limits)
  proof speeds.covers_in_order(sections, policy.line.from, policy.line.to)
  prove every section in sections {
    every meter in section.stretch.from..=section.stretch.to {
      is_lowest_imposed(meter, section.speed, register.defects, policy, now)
    }
  }

  sections
}

// Returns `allowed_speeds` for putting on signs. A stretch of fewer than `shortest` meters is
// slowed to join a neighbor, or stays short if it has no slower one.
pub fn smoothed_speeds(register: Register, now: Moment, shortest: Length) -> List<Limit> {
  claim never panics
  claim speeds.divides(result, register.policy.line.from, register.policy.line.to)
  claim speeds.is_smooth(result, shortest)
  claim every section in result {
    speeds.is_joined_from(section, allowed_speeds(register, now), shortest)
  }

  // No sign lets a train over a defect faster than its grade allows, or its clamp while that holds.
  claim every section in result {
    every defect in register.defects {
      every meter: Int, speed: Int {
        if section.stretch.has(meter) and imposes(defect, register.policy, now, meter, speed) {
          section.speed <= speed
        }
      }
    }
  }

  allowed = allowed_speeds(register, now)
  smoothed = speeds.smooth(allowed, shortest)
  proof speeds.covers_in_order(allowed, register.policy.line.from, register.policy.line.to)
  proof speeds.covers_in_order(smoothed, register.policy.line.from, register.policy.line.to)
  smoothed
}

// No train passes a finding faster than its size allows, until its defect has cleared. While a
// clamp holds, that's the clamp speed for the size's grade, if there is one.
pub proof fn speeds_answer_findings(
  register: Register,
  now: Moment,
  defect: Defect,
  size: Reading,
  rank: Int,
  meter: Int,
) {
  require register.defects.has(defect),
    readings_in(defect.history).has(size),
    defect.window.has(meter)
  require register.policy.calls_for(rank, defect.kind, size)
  claim every section in allowed_speeds(register, now) {
    if section.stretch.has(meter) and register.policy.grades[rank].speed is some(limit) {
      if defect.clamp_at(now) is none {
        section.speed <= limit
      } else {
        section.speed <= (register.policy.clamp_allows(defect.kind, rank) else limit)
      }
    }
  }

  prove rank <= defect.grade(register.policy)

  worse_is_clamped_no_faster(register.policy, defect.kind, defect.grade(register.policy), rank)
  prove if register.policy.grades[rank].speed is not none {
    allows(defect, register.policy, now) is some(speed)
      and imposes(defect, register.policy, now, meter, speed)
  }
}

// No train passes a defect faster than its grade allows, unless that defect's own clamp holds. Even
// then it's below the line speed, and the defect is repaired or isn't yet overdue.
pub proof fn clamps_ease_safely(register: Register, now: Moment, defect: Defect, meter: Int) {
  require register.defects.has(defect), not defect.is_cleared()
  require defect.window.from - register.policy.margin
    <= meter
    <= defect.window.to + register.policy.margin
  claim every section in allowed_speeds(register, now) {
    if section.stretch.has(meter)
        and register.policy.grades[defect.grade(register.policy)].speed is some(own)
        and section.speed > own {
      defect.clamp_at(now) is not none
        and section.speed < register.policy.line_speed
        and (defect.status is :repaired(_) or now <= defect.due)
    }
  }

  clamp_is_between(register.policy, defect.kind, defect.grade(register.policy))
  prove if allows(defect, register.policy, now) is some(speed) {
    imposes(defect, register.policy, now, meter, speed)
  }
}

// Returns what still has to be done to clear a defect, in order.
pub fn tasks_for(defect: Defect) -> List<Task> {
  claim if defect.status is :cleared(_) { result.is_empty() } else { would_clear(result, defect) }

  match defect.status {
    :open => [:repair(defect.at, defect.due), :measure(defect.window)]
    :repaired(_) => [:measure(defect.window)]
    :cleared(_) => []
  }
}

// Each is a section of the line that's below the line speed, with the same speed, and in order.
spec fn are_slow_sections(restrictions: [Restriction], sections: [Limit], line_speed: Int) -> Bool {
  slow = sections.filter(section => section.speed < line_speed)
  restrictions.size == slow.size and every place, section in slow {
    restrictions[place].stretch == section.stretch and restrictions[place].speed == section.speed
  }
}

// If the defect holds some of the stretch below the line speed, this is the speed that it allows.
spec fn slows_to(defect: Defect, policy: Policy, now: Moment, stretch: Stretch) -> Speed? {
  speed = try allows(defect, policy, now)
  reaches = defect.window.from - policy.margin <= stretch.to
    and stretch.from <= defect.window.to + policy.margin
  if defect.status is not :cleared(_) and reaches and speed < policy.line_speed {
    speed
  } else {
    none
  }
}

// It isn't repaired, and a finding of it could fall in the other's window.
spec fn may_mask(defect: Defect, other: Defect) -> Bool {
  defect.status is :open
    and defect.kind == other.kind
    and defect.window.from <= other.window.to
    and other.window.from <= defect.window.to
}

// A repair at the defect by its deadline, unless that's done, and then a measurement of its window.
spec fn would_clear(tasks: [Task], defect: Defect) -> Bool {
  if defect.status is :open {
    tasks == [Task.repair(defect.at, defect.due), Task.measure(defect.window)]
  } else {
    tasks == [Task.measure(defect.window)]
  }
}

spec fn has_job_for(jobs: [Job], defect: Int) -> Bool {
  any job in jobs { job.defect == defect }
}

spec fn masks_a_cause(defect: Defect, register: Register, now: Moment, stretch: Stretch) -> Bool {
  any other in register.defects {
    slows_to(other, register.policy, now, stretch) is not none and may_mask(defect, other)
  }
}

// It has one job for each defect that slows its stretch, and one to repair each other that may mask
// those.
spec fn has_its_work(restriction: Restriction, register: Register, now: Moment) -> Bool {
  stretch = restriction.stretch
  restriction.jobs.all_distinct(job => job.defect)
    and (every index, defect in register.defects {
      has_job_for(restriction.jobs, index)
        == (slows_to(defect, register.policy, now, stretch) is not none
          or masks_a_cause(defect, register, now, stretch))
    })
    and every job in restriction.jobs {
      register.defects.get(job.defect) is some(defect)
        and if slows_to(defect, register.policy, now, stretch) is some(limit) {
          job.role == (if limit == restriction.speed { Role.governs } else { Role.underlies })
            and would_clear(job.tasks, defect)
        } else {
          job.role is :masks and job.tasks == [Task.repair(defect.at, defect.due)]
        }
    }
}

spec fn holds_to(restrictions: [Restriction], meter: Int, speed: Int) -> Bool {
  any restriction in restrictions {
    restriction.stretch.has(meter) and restriction.speed <= speed
  }
}

// Returns the restrictions in order along the line, with the speeds and roles at this time.
pub fn current(register: Register, now: Moment) -> List<Restriction> {
  claim never panics

  // They're the slow parts of `allowed_speeds`, and each lists just the work that it needs.
  claim are_slow_sections(result, allowed_speeds(register, now), register.policy.line_speed)

  claim every restriction in result { has_its_work(restriction, register, now) }

  // Wherever a defect calls for less than the line speed, a restriction says so.
  claim every defect in register.defects {
    every meter: Int, speed: Int {
      if register.policy.line.has(meter) and imposes(defect, register.policy, now, meter, speed) {
        speed >= register.policy.line_speed or holds_to(result, meter, speed)
      }
    }
  }

  whole_line = allowed_speeds(register, now)
  proof speeds.covers_in_order(whole_line, register.policy.line.from, register.policy.line.to)
  sections = whole_line.filter(section => section.speed < register.policy.line_speed)
  unrepaired = Unrepaired(register.defects)

  var restrictions = List<Restriction>()
  for place, causes in causes_of(sections, register, now) {
    invariant restrictions.size == place

    // Each one so far is finished, since no section's work depends on another's.
    invariant every restriction in restrictions { has_its_work(restriction, register, now) }

    section = sections[place]
    masks = unrepaired.masking(causes)
    spec listed = masks
    var jobs = causes + masks
    jobs.sort_by(job => (Int(job.role), job.defect))
    restriction = Restriction { stretch: section.stretch, speed: section.speed, jobs }
    proof causes_and_masks_are_the_work(restriction, register, now, section, causes, listed)
    restrictions.push(restriction)
  }

  proof has_each_slow_section(restrictions, whole_line, register.policy.line_speed)
  restrictions
}

// For each section, returns a job for each defect that holds some of it below the line speed.
fn causes_of(sections: [Limit], register: Register, now: Moment) -> List<List<Job>> {
  proved require speeds.are_in_order(sections)
  proved require every section in sections {
    register.policy.line.from <= section.stretch.from
      and section.stretch.to <= register.policy.line.to
  }

  claim result.size == sections.size
  claim every place, section in sections {
    are_causes(result[place], register.defects.size, register, now, section)
  }

  var causes = List.filled(sections.size, List<Job>())
  for index, defect in register.defects {
    invariant every place, section in sections {
      are_causes(causes[place], index, register, now, section)
    }

    limit = limit_for(defect, register.policy, now) else continue
    if limit.speed >= register.policy.line_speed { continue }

    first = sections.partition_point(section => section.stretch.to < limit.stretch.from)
    end = sections.partition_point(section => section.stretch.from <= limit.stretch.to)
    prove every place, section in sections {
      slows_to(defect, register.policy, now, section.stretch)
        == if first <= place < end { some(limit.speed) } else { none }
    }

    for place in first..end {
      invariant every each, section in sections {
        are_causes(
          causes[each],
          if first <= each < place { index + 1 } else { index },
          register,
          now,
          section,
        )
      }

      role: Role = if sections[place].speed == limit.speed { :governs } else { :underlies }
      causes[place].push(Job { defect: index, role, tasks: tasks_for(defect) })
    }
  }

  causes
}

// The indexes of the open defects of each kind, in order of position.
type Unrepaired { defects: [Defect], by_kind: Map<Text, List<Size>> }
  claim lists_open(@by_kind, @defects, @defects.size)
  claim every _, indexes in @by_kind { has_rising_windows(indexes, @defects) }

fn Unrepaired.new(defects: [Defect]) -> Unrepaired {
  proved require every first in defects {
    every second in defects {
      if first.kind == second.kind and first.at <= second.at {
        first.window.from <= second.window.from and first.window.to <= second.window.to
      }
    }
  }

  claim result.defects == defects

  var by_kind = Map<Text, List<Size>>()
  for index, defect in defects {
    invariant lists_open(by_kind, defects, index)

    if defect.status is :open { by_kind.get_or_insert(defect.kind, []).push(index) }
  }

  for _, edit indexes in by_kind { indexes.sort_by_int(index => defects[index].at) }
  Unrepaired { defects, by_kind }
}

// Returns a repair for each other open defect that could be mistaken for one of the causes.
fn Unrepaired.masking(self, causes: [Job]) -> List<Job> {
  proved require every cause in causes { cause.defect < @defects.size }
  claim are_masks(result, @defects, causes)

  var listed = Set.of(causes.map(job => job.defect)), jobs = List<Job>()
  for done, cause in causes {
    invariant every each: Size {
      listed.has(each) == (has_job_for(causes, each) or has_job_for(jobs, each))
    }

    invariant jobs.all_distinct(job => job.defect)
      and every job in jobs { is_mask(job, @defects, causes) }
    invariant every earlier in causes[..done] { has_masks_of(earlier, @defects, causes, jobs) }

    neighbors = @overlapping(@defects[cause.defect])
    for place, index in neighbors {
      invariant every each: Size {
        listed.has(each) == (has_job_for(causes, each) or has_job_for(jobs, each))
      }

      invariant jobs.all_distinct(job => job.defect)
        and every job in jobs { is_mask(job, @defects, causes) }
      invariant every earlier in causes[..done] { has_masks_of(earlier, @defects, causes, jobs) }
      invariant every earlier in neighbors[..place] { listed.has(earlier) }

      if listed.has(index) { continue }

      listed.add(index)
      neighbor = @defects[index]
      jobs.push(Job { defect: index, role: :masks, tasks: [:repair(neighbor.at, neighbor.due)] })
    }
  }

  jobs
}

// One kind has one tolerance, so its windows are in the same order as its positions.
fn Unrepaired.overlapping(self, defect: Defect) -> [Size] {
  claim every index in result { index < @defects.size }
  claim every index, other in @defects { result.has(index) == may_mask(other, defect) }

  indexes = @by_kind.get(defect.kind) else return []
  first = indexes.partition_point(index => @defects[index].window.to < defect.window.from)
  end = indexes.partition_point(index => @defects[index].window.from <= defect.window.to)
  indexes[first..end]
}
